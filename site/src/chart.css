.chart {
  --rack: 3.7rem;
  --lane: 3.2rem;
  --band: color-mix(in oklab, var(--success-mark) 15%, transparent);
  --shadow: color-mix(in oklab, #f5b83d 34%, var(--card));
  padding-block: 0.6rem 0.75rem;
}

.frame { display: flex; gap: 0.6rem }
.axis { padding-top: var(--rack) }
.axis > div { display: flex; align-items: center; gap: 0.4rem; height: var(--lane); color: var(--muted-foreground) }
.scroller { flex: 1; min-width: 0; overflow-x: auto }
.plot { position: relative; display: flex; width: max-content; min-width: 100% }

.backdrop { position: absolute; inset: var(--rack) 0 0 }
.backdrop svg { display: block; width: 100%; height: var(--lane) }
rect.band { fill: var(--band) }
rect.shadow { fill: var(--shadow) }
polyline { fill: none; stroke: var(--primary-text); stroke-width: 1.5; opacity: 0.55; vector-effect: non-scaling-stroke }

/* The columns are all one width, which is what lines them up with the backdrop. */
.column { position: relative; display: block; flex: 1 0 auto; width: 3.8rem; padding: 0; border-radius: 8px; background: none; cursor: pointer }
.column:hover { background: color-mix(in oklab, var(--primary) 6%, transparent) }
.column[aria-pressed="true"] { background: color-mix(in oklab, var(--primary) 8%, transparent); box-shadow: inset 0 0 0 1.5px var(--ring) }

.rack { --liquid: #e3c184; display: grid; justify-items: center; align-content: center; gap: 0.15rem; height: var(--rack); font-size: 0.75rem }
.rack.control { --liquid: var(--ring); color: var(--primary-text); font-weight: 700 }
.name { max-width: 100%; overflow: hidden; text-overflow: ellipsis; white-space: nowrap }
.tube {
  position: relative;
  width: 0.85rem;
  height: 1.9rem;
  border: 1.5px solid var(--input);
  border-top: 0;
  border-radius: 0 0 0.5rem 0.5rem;
  background: linear-gradient(transparent 35%, var(--liquid) 35%);
}
.tube::before { content: ""; position: absolute; inset: 0 -4px auto; height: 2px; border-radius: 1px; background: var(--input) }

.cell { position: relative; display: grid; place-items: center; height: var(--lane) }
.dot { display: grid; place-items: center; width: 1.25rem; height: 1.25rem; border-radius: 50%; background: var(--card); font-size: 0.8rem }
.dot:is([data-status="rerun"], [data-status="outside"]) { width: 1.55rem; height: 1.55rem; box-shadow: 0 0 0 1.5px var(--tone); font-size: 0.9rem }
.recovery {
  position: absolute;
  left: 50%;
  translate: -50% -50%;
  padding: 0 0.4rem;
  border: 1.5px solid var(--tone);
  border-radius: 1rem;
  background: var(--card);
  color: var(--tone);
  font-size: 0.72rem;
  font-weight: 700;
  line-height: 1.35;
  white-space: nowrap;
  transition: top 0.25s;
}
.recovery[data-status="failed"] { border-color: var(--destructive-fill); background: var(--destructive-fill); color: var(--destructive-foreground) }
.recovery[data-status="waiting"] { border-style: dashed; font-weight: 400 }

.legend { display: flex; flex-wrap: wrap; justify-content: center; gap: 0.1rem 1.1rem; margin: 0.4rem 0 0; padding: 0; color: var(--muted-foreground); font-size: 0.8rem }
.legend li, .legend li > span { display: flex; align-items: center; gap: 0.35rem; margin: 0 }
.swatch { width: 1.3rem; height: 0.75rem; border-radius: 2px }
.swatch.band { background: var(--band) }
.swatch.shadow { background: var(--shadow) }

@media (max-width: 640px) {
  .axis small { display: none }
}
