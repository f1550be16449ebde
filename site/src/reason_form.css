.summary { display: grid; gap: 0.3rem; max-height: 35vh; padding: 0.6rem 0.75rem; overflow-y: auto; border-radius: 8px; background: var(--muted); font-size: 0.9rem }
