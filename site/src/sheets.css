#sheet-tabs { scroll-margin-top: 4.5rem }
#two-sheets { margin: 0 }
.other-sheet { padding-top: 0.75rem; border-top: 1px solid var(--border) }

/* On a phone, each tab takes half the width, with its badge below its name. */
@media (max-width: 30rem) {
  #sheet-tabs :global([role=tab]) { flex: 1; flex-direction: column; gap: 0.25rem; height: auto; padding-block: 0.5rem }
}
