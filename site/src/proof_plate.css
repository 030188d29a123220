/* Everyone judges the same ink on the same paper, whatever their device's theme, and in print. */
.proof { container-type: inline-size; padding-bottom: 0.375rem; background: #fffefb; color: #111; print-color-adjust: exact }
.proof.reversed { background: #111; color: #fffefb }

.display { display: grid; place-content: center; height: 38cqi }
.text { display: grid; grid-template-columns: 2.75rem minmax(0, 1fr); margin: 0 1rem 0.625rem }
.points { font: 0.6875rem/1.5 var(--font-caption); opacity: 0.7 }
.text-only { padding-top: 1rem }
.text-only .text { margin-bottom: 1rem }
