.rack { display: flex; flex-wrap: wrap; gap: 0.4rem }
[data-kind] { font-weight: 600; white-space: nowrap }
[data-kind="control"] { color: var(--primary-text) }
