/* A certificate is ink on paper, so it's the same in dark mode. */
.document {
  --ink: #1f2a29;
  --faint: #5c6664;
  --green: #0f6b68;
  --red: #b3261e;
  padding: clamp(1.4rem, 4.5vw, 3rem);
  border: 1px solid #d9d3c3;
  outline: 3px double var(--green);
  outline-offset: -12px;
  background: #fffefa;
  color: var(--ink);
  box-shadow: 0 8px 24px -12px #0005;
  font-family: var(--font-serif);
  font-size: 1.05rem;
  overflow-wrap: anywhere;
}
.document[data-stage="voided"] { outline-color: var(--red) }

header { text-align: center }
header :global(svg) { width: 1.8rem; height: 1.8rem; color: var(--green) }
h2 { margin: 0.2rem 0 0; font-family: inherit; font-size: clamp(1.4rem, 4vw, 2rem); font-weight: 400; letter-spacing: 0.02em }
.serial { margin: 0.1rem 0 0; color: var(--faint) }
.document[data-stage="voided"] .serial { color: var(--red); font-weight: 700 }

dl { display: grid; grid-template-columns: repeat(auto-fit, minmax(min(11rem, 40%), 1fr)); gap: 0.8rem 1.25rem; margin: 1.5rem 0 }
dt, thead th { color: var(--faint); font: 0.68rem var(--font-sans); letter-spacing: 0.07em; text-transform: uppercase }
dd { margin: 0.1rem 0 0 }

table { width: 100%; font: inherit; overflow-wrap: normal }
th, td { padding: 0.5rem 0.5rem 0.5rem 0; border-color: #d9d3c3; background: none; text-align: start; white-space: normal }
thead th { text-transform: none }
tbody th { color: inherit; font: inherit; font-weight: 700 }
tbody small { display: block; color: var(--faint); font: 0.72rem var(--font-sans) }
.amount { font-size: 1.25rem; font-weight: 700; white-space: nowrap }
.outside td { color: var(--red) }

.conclusion { margin: 1.25rem 0; padding: 0.7rem 1rem; border: 1px solid; color: var(--green); font-weight: 700; text-align: center }
.conclusion[data-conclusion="does_not_conform"] { color: var(--red) }
.conclusion[data-conclusion="no_limits"] { color: var(--faint) }
.document[data-stage="voided"] :is(.conclusion, .amount) { text-decoration: line-through }
.notes { margin: 0; color: var(--faint); font: 0.74rem/1.5 var(--font-sans) }

footer { display: flex; align-items: end; justify-content: space-between; gap: 1rem; margin-top: 1rem }
.signature { display: grid; flex: 0 1 17rem }
.name { min-height: 2.4rem; border-bottom: 1px solid var(--ink); color: #1d3a7a; font-size: 1.6rem; font-style: italic }
.signature small { margin-top: 0.25rem; color: var(--faint); font: 0.75rem var(--font-sans) }

.seal {
  display: grid;
  flex: none;
  place-items: center;
  width: 5.6rem;
  height: 5.6rem;
  border: 2px dashed;
  border-radius: 50%;
  color: var(--faint);
  font: 700 0.9rem var(--font-sans);
  letter-spacing: 0.1em;
  text-transform: uppercase;
  rotate: -12deg;
}
.document[data-stage="issued"] .seal { border: 6px double; color: #1d3a7a }
.document[data-stage="voided"] .seal { border: 6px double; color: var(--red) }

@media (max-width: 640px) {
  .document, .amount { font-size: 0.92rem }
  .document { padding: 1.75rem 1.5rem }
}

@media print {
  .document { padding: 3rem; border: 0; background: none; box-shadow: none; break-inside: avoid }
  .document + .document { break-before: page }
}
