#roll p { margin: 0 0 0.5rem }

/* A long roll scrolls, so that the buttons stay in sight. */
.names { max-height: 11rem; overflow-y: auto; padding: 0.5rem; border: 1px solid var(--border) }
