svg { display: block; height: 1em; fill: currentColor; overflow: visible }
.word { flex: none; width: auto; max-width: none }

.running-text {
  display: grid;
  gap: round(0.25em, 1px);
  overflow: hidden;
  mask-image: linear-gradient(to left, transparent, black 2.5rem);
}

.running-text svg { width: 100% }
