.ruling { margin-bottom: 1.25rem; border-top-width: 5px; overflow-wrap: anywhere }
.verdict { flex-flow: row wrap; align-items: center }
.finding, .withheld { display: grid; gap: 0.75rem; padding: clamp(1.25rem, 3vw, 2rem) }
.finding { flex: 3 1 26rem }
figure { flex: 2 1 18rem; margin: 0; padding: 1.25rem; text-align: center }
.ruling h2 { font-size: clamp(2rem, 5vw, 3rem); line-height: 1.05; margin: 0 }
p { margin: 0; font-size: 1.0625rem }
dl { display: grid; grid-template-columns: 1fr 1fr; gap: 1.5rem; margin: 0.5rem 0 0; padding-top: 1rem; border-top: 1px solid var(--border) }
dl > div { display: block }
dd { margin: 0 }
.amount b { font: 600 2.25rem/1.2 var(--font-heading) }
.too-close, .gap .amount { color: var(--primary-text) }
section .ruling { margin-bottom: 0 }
section .ruling h2 { font-size: clamp(1.75rem, 4vw, 2.25rem) }
