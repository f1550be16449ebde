ul { display: grid; gap: 0.2rem; margin: 0; padding: 0; list-style: none; overflow-wrap: anywhere }
li { margin: 0 }
li strong { font-weight: 600 }
.cleared { color: var(--destructive) }
.when { color: var(--muted-foreground); font-size: 0.87rem; font-weight: 400 }
.explanation { display: block; overflow-wrap: anywhere }
.explanation small { display: block; color: var(--muted-foreground) }
