.status-icon { display: inline-flex; flex: none; color: var(--tone) }
.status-icon :global(svg) { width: 1em; height: 1em; stroke-width: 2.6 }

.element {
  position: relative;
  display: inline-grid;
  flex: none;
  place-items: end center;
  width: 2.5rem;
  height: 2.5rem;
  padding-bottom: 0.15rem;
  border: 1.5px solid currentColor;
  border-radius: 5px;
  background: color-mix(in oklab, currentColor 9%, var(--card));
  font-family: var(--font-serif);
  font-size: 1.15rem;
  font-weight: 700;
  line-height: 1.2;
}
.element small { position: absolute; inset: 0.1rem auto auto 0.2rem; color: inherit; font: 0.6rem var(--font-sans) }
.element[data-nutrient="iron"] { color: light-dark(#7a4a32, #dcae94) }
.element[data-nutrient="calcium"] { color: light-dark(#3b5f94, #9dbdec) }
.element[data-nutrient="sodium"] { color: light-dark(#6b4b96, #c3a9e8) }
