.vial-name { font-weight: 600 }
.vial-name small { display: inline-block; min-width: 1.4rem; color: var(--muted-foreground); font-weight: 400 }
.vial-name[data-kind="control"] { color: var(--primary-text) }
.product { color: var(--muted-foreground); font-size: 0.87rem }
.new-day { display: block; color: var(--primary-text); font-size: 0.8rem; font-weight: 700 }

.reading { display: inline-flex; align-items: center; gap: 0.25rem }
.reading:is([data-status="failed"], [data-status="outside"], [data-status="rerun"]) { color: var(--tone); font-weight: 600 }
.reading[data-status="superseded"] > span:not(.blank) { color: var(--muted-foreground); text-decoration: line-through }

/* A corrected cell has its corner turned down. */
.corrected { position: absolute; inset: 0 0 auto auto; width: 0.6rem; height: 0.6rem; background: var(--primary); clip-path: polygon(0 0, 100% 0, 100% 100%) }

/* A line to write on, as on a paper form. */
.blank { display: inline-block; width: 2.75rem; height: 1em; border-bottom: 2px dotted var(--input) }
