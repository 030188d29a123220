.paper { display: grid; grid-template-columns: minmax(0, 1fr); gap: 1.5rem; align-items: start }
.instructions { max-width: 44rem }
.place { min-width: 7rem; border: var(--rule); background: none }
.place:hover { background: var(--muted) }
.place[aria-pressed=true] { background: var(--foreground); color: var(--background) }

@media (min-width: 56rem) {
  .with-slip { grid-template-columns: minmax(0, 1fr) 19rem }
}
