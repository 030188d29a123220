.contents { display: grid; gap: 0.625rem; padding: 0; list-style: none }

li {
  position: relative;
  display: flex;
  flex-wrap: wrap;
  align-items: center;
  gap: 0.5rem 1rem;
  padding: 0.75rem 1rem 0.75rem 0.75rem;
  border: 1px solid var(--border);
  background: var(--paper);
}

li:hover { border-color: var(--foreground) }
.sort { display: grid; place-content: center; width: 3.5rem; height: 3.5rem; border: var(--rule); font-size: 3.25rem }
.entry { flex: 1 1 14rem; min-width: 0 }
.entry p { margin: 0.125rem 0 0 }
.entry a { font: 600 1.25rem/1.25 var(--font-heading); color: inherit; text-decoration: none; overflow-wrap: anywhere }
.entry a::after { content: ""; position: absolute; inset: 0 }
.badge { height: auto; max-width: 100%; white-space: normal; overflow-wrap: anywhere }
