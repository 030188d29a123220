.slip { position: sticky; top: 4.5rem; padding: 1.25rem; border: var(--rule); border-top-width: 5px; background: var(--paper) }

/* The ranked rows lie over the slip's ruled blanks, so both have one height. */
.places { --row: 2.75rem; display: grid; grid-template-columns: minmax(0, 1fr) }
.places > * { grid-area: 1 / 1 }

.blank {
  height: var(--row);
  border-bottom: 1px dotted var(--muted-foreground);
  font: 0.8125rem/var(--row) var(--font-caption);
  color: var(--primary-text);
}

.ranked { gap: 0; align-content: start; margin: 0 0 0 2rem }
.ranked :global(li) { height: var(--row); margin: 0; padding: 0; border: 0; background: none }
.sample { margin-inline-start: auto }
#progress { min-height: 2lh }
