.shown-corrections { display: grid; gap: 0.5rem }
h3, p { margin: 0 }
h3 { font-size: 1rem }
article { display: grid; gap: 0.3rem; padding: 0.6rem 0.75rem; border-radius: 8px; background: var(--warning-soft); font-size: 0.9rem }
h2:focus { outline: none }
