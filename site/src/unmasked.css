.plates { grid-template-columns: repeat(auto-fill, minmax(min(15rem, 100%), 1fr)) }
.tags { display: flex; justify-content: space-between; height: 2rem; padding: 0.625rem 1rem 0 }
.twin { color: var(--primary-text); font-weight: 600 }
.sample { padding: 0.5rem 1rem 0.875rem; font-size: 24px }
b { overflow-wrap: anywhere }
