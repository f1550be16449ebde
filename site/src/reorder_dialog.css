.rack { display: grid; grid-template-columns: repeat(auto-fill, minmax(7.5rem, 1fr)); gap: 0.4rem }
.rack :global(li) { gap: 0.1rem; padding-inline: 0.2rem }
small { color: var(--muted-foreground); font-weight: 400 }
[data-kind] { font-weight: 600; overflow-wrap: anywhere }
[data-kind="control"] { color: var(--primary-text) }
