/* At 1280 pixels, this leaves the sheet room for all its columns and two scroll bars. */
.bench { display: grid; grid-template-columns: minmax(0, 1fr) 21rem; gap: 1rem; align-items: start }
.bench > :global(.chart) { grid-column: 1 / -1 }
.bench > :global(aside) { position: sticky; top: 4.25rem; padding-inline: 0.75rem }

@media (max-width: 1100px) {
  .bench { grid-template-columns: minmax(0, 1fr) }
}

/* The line under the grid says why an entry was refused, so new words there float into sight. */
.sheet > :global([role="status"]) { width: fit-content; margin: 0.5rem 0 0; padding: 0.35rem 0.75rem }
/* The page's report of a paste takes the place of the grid's own line, and looks the same. */
.report { font-size: 0.875rem }
.sheet > .report:empty,
.sheet > :global([role="status"]:has(+ .report:not(:empty))) { min-height: 0; margin: 0; padding: 0 }
.has-news > :global([role="status"]:not(:empty)) {
  position: sticky;
  bottom: var(--foot, 0.5rem);
  z-index: 5;
  border-radius: 8px;
  background: var(--foreground);
  color: var(--card);
  pointer-events: none;
}

.vials { max-height: 80vh; margin-inline: 0; padding-inline: 0; font-variant-numeric: tabular-nums }
/* A click gives the table the focus, which mustn't scroll anything. With a margin that reaches past
   every edge, the browser takes it to be in sight already, however long it is. */
.vials :global(table) { scroll-margin: 100000px }
.vials :global(:is(td, th)) { padding-inline: 0.55rem }
.vials :global(td:not(:first-child):has(.corrected)) { position: relative }
.vials :global(td:has(input)) { padding-inline: 0 }
.vials :global(td input) { padding-inline: 0.3rem }
.vials :global(tr:has([data-kind="control"])) { --row-background: var(--muted) }
.vials :global(tr:has(.new-day) > *) { background-image: linear-gradient(var(--ring) 2px, transparent 2px) }
.vials :global(td:has(.new-day)) { padding-block: 2px 0; line-height: 1.05 }
.vials :global(td:has(.reading:is([data-status="failed"], [data-status="outside"]))) { background-color: var(--destructive-soft) }
.vials :global(td:has(.reading[data-status="rerun"])) { background-color: var(--warning-soft) }
