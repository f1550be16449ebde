.bench { display: grid; grid-template-columns: minmax(0, 1fr) 23rem; gap: 1rem; align-items: start }
.bench > :global(.chart) { grid-column: 1 / -1 }
.bench > :global(aside) { position: sticky; top: 4.25rem }

@media (max-width: 1100px) {
  .bench { grid-template-columns: minmax(0, 1fr) }
}

.vials { max-height: 80vh; font-variant-numeric: tabular-nums }
/* A click gives the table the focus. If that scrolled the page, another row would end up under the pointer. */
.vials :global(table) { scroll-margin: -100vh -100vw }
.vials :global(:is(td, th)) { padding-inline: 0.55rem }
.vials :global(tr:has([data-kind="control"])) { --row-background: var(--muted) }
.vials :global(td:has(.reading:is([data-status="failed"], [data-status="outside"]))) { background: var(--destructive-soft) }
.vials :global(td:has(.reading[data-status="rerun"])) { background: var(--warning-soft) }

.vial-name { font-weight: 600 }
.vial-name small { display: inline-block; min-width: 1.4rem; color: var(--muted-foreground); font-weight: 400 }
.vial-name[data-kind="control"] { color: var(--primary-text) }
.product { color: var(--muted-foreground); font-size: 0.87rem }

.reading { display: inline-flex; align-items: center; gap: 0.4rem }
.reading:is([data-status="failed"], [data-status="outside"], [data-status="rerun"]) { color: var(--tone); font-weight: 600 }
.reading[data-status="superseded"] > span:not(.blank) { color: var(--muted-foreground); text-decoration: line-through }

/* A line to write on, as on a paper form. */
.blank { display: inline-block; width: 2.75rem; height: 1em; border-bottom: 2px dotted var(--input) }
