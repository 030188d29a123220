#bench { max-width: none }
.question { display: grid; gap: 1rem 1.25rem; align-items: start }
.alphabet { letter-spacing: 0.3em }
.versions-heading { margin-top: 0.75rem }
#problems { margin: 0; padding: 0; list-style: none }
footer { justify-content: start }

@media (min-width: 48rem) {
  .question { grid-template-columns: repeat(3, 1fr) }
  .question > :global(:nth-child(odd)) { grid-column: span 2 }
}
