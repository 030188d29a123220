.ruling { margin-bottom: 1.25rem; border-top-width: 5px; overflow-wrap: anywhere }
.verdict { flex-flow: row wrap; align-items: center }
.finding, .withheld { display: grid; gap: 0.75rem; padding: clamp(1.25rem, 3vw, 2rem) }
.verdict .finding { flex: 3 1 26rem }
figure { flex: 2 1 18rem; margin: 0; padding: 1.25rem; text-align: center }
.ruling h2 { font-size: clamp(2rem, 5vw, 3rem); line-height: 1.05; margin: 0 }
p { margin: 0; font-size: 1.0625rem }
dl { display: grid; grid-template-columns: 1fr 1fr; gap: 0 1.5rem; margin: 0.5rem 0 0; padding-top: 1rem; border-top: 1px solid var(--border) }
dl > div { display: grid; grid-row: span 3; grid-template: subgrid / minmax(0, 1fr); gap: 0 }
dd { margin: 0 }
.amount b { font: 600 2.25rem/1.2 var(--font-heading) }
.too-close, .gap .amount { color: var(--primary-text) }
#headline { margin-bottom: 0 }
section .ruling h2 { font-size: clamp(1.75rem, 4vw, 2.25rem) }
#unbeaten { display: grid; gap: 0.5rem; padding-top: 1rem; border-top: 1px solid var(--border) }
#unbeaten > * { margin: 0 }
ul { display: flex; flex-wrap: wrap; gap: 0.5rem; padding: 0; list-style: none }
li { margin: 0; padding: 0.25rem 0.75rem; border: var(--rule); font: 600 1.25rem/1.25 var(--font-heading) }
