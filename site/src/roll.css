ol { display: grid; grid-template-columns: repeat(auto-fill, minmax(min(12rem, 100%), 1fr)); gap: 0.25rem 0; margin: 0; padding: 0 }
li { margin: 0 0 0 2.5rem; overflow-wrap: anywhere }
li::marker { font: 0.75rem var(--font-caption); color: var(--muted-foreground) }
