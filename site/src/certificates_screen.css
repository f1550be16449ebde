.certificates { display: grid; grid-template-columns: 22rem minmax(0, 1fr); gap: 1.5rem; align-items: start }
.reader { display: grid; grid-template-columns: minmax(0, 1fr); gap: 0.75rem }
.reader > .row { --gap: 0.5rem }
.reader > .alert { margin: 0 }

ul { max-height: 60vh; margin: 0 -0.6rem; padding: 2px; overflow-y: auto; list-style: none }
li { margin: 0 }
.choice { display: flex; align-items: center; justify-content: space-between; gap: 0.5rem; width: 100%; padding: 0.5rem 0.6rem; border-radius: 8px; text-align: start }
.choice[aria-current="true"] { background: var(--muted); box-shadow: inset 0 0 0 1.5px var(--ring) }
.choice > span:first-child { display: grid; min-width: 0; overflow-wrap: anywhere }
.choice small { color: var(--muted-foreground) }

@media screen and (max-width: 900px) {
  .certificates { grid-template-columns: minmax(0, 1fr) }
}

@media print {
  .certificates, .reader { display: block }
}
