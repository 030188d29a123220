.samples { display: grid; gap: 0.375rem; padding: 0.5rem 1rem 1rem; font-size: 16px }
.large { font-size: 40px }
.sliders { display: grid; gap: 0.5rem; padding: 0.875rem 1rem; border-top: 1px solid var(--border) }
label { display: grid; grid-template-columns: 4.75rem 1fr 2.5rem; align-items: center }
label > * { grid-column: auto }
input { width: 100%; min-width: 0 }
.reading { font-family: var(--font-caption); text-align: end; color: var(--primary-text) }
.label { flex: 1 }
