@import "stet/look";

@palette { color: #0f6b68; gray: warm }

:root {
  --radius: 8px;
  --font-size: 15px;
  --font-serif: "Iowan Old Style", "Palatino Linotype", Palatino, Georgia, "Liberation Serif", serif;
  --font-heading: var(--font-serif);
  --desk: light-dark(#f5f2ea, #161513);
}

html, body { background: var(--desk) }
html { scroll-padding-top: 4rem }  /* This is the room for the masthead. */

/* This is the room for the warning of unsaved entries, which the cursor and its news keep clear of. */
html:has(.unsaved) { --foot: 5rem; scroll-padding-bottom: var(--foot) }
@media (max-width: 800px) {
  html:has(.unsaved) { --foot: 9rem }
}

/* Anything that has a status takes its colors from these two variables. */
[data-status] { --tone: var(--muted-foreground); --wash: var(--secondary) }
[data-status="passed"], [data-status="within"] { --tone: var(--success); --wash: var(--success-soft) }
[data-status="failed"], [data-status="outside"] { --tone: var(--destructive); --wash: var(--destructive-soft) }
[data-status="rerun"] { --tone: var(--warning); --wash: var(--warning-soft) }

.verdict { display: inline-flex; align-items: center; gap: 0.3rem; color: var(--tone); font-size: 0.87rem; font-weight: 600; white-space: nowrap }

.standing { padding: 0.2rem 0.65rem; border-radius: 1rem; background: var(--wash); color: var(--tone); font-size: 0.85rem; font-weight: 600; white-space: nowrap }

/* In their usual corner, toasts would cover the buttons beside the bench sheet. So they hang under
   the tabs, from a mark that stays where `main` begins, however the page wraps or is scrolled. */
.toasts { --toasts-inset: 7.5rem auto auto 50%; translate: -50% }
@supports (anchor-name: --under-tabs) {
  main::before { content: ""; position: fixed; anchor-name: --under-tabs }
  .toasts { --toasts-inset: anchor(--under-tabs top, 7.5rem) auto auto 50% }
}

/* A sheet of paper on the desk. */
.sheet {
  --background: var(--card);
  min-width: 0;
  padding: 1rem 1.25rem 1.25rem;
  border: 1px solid var(--border);
  border-radius: 12px;
  background: var(--card);
}
.sheet > header { --gap: 0.5rem; margin-bottom: 0.75rem }
dialog h2 { font-family: var(--font-serif) }
.sheet h2 { margin: 0; font-family: var(--font-serif); font-size: 1.25rem }
.sheet hgroup p { margin: 0.1rem 0 0; color: var(--muted-foreground); font-size: 0.9rem }
.sheet tr { --row-background: var(--card) }
.sheet thead th { background: var(--card) }

@media (max-width: 640px) {
  .sheet { padding-inline: 0.75rem }
}

@media print {
  html, body { background: none }
  .screen-only { display: none !important }
  .sheet { padding: 0; border: 0 }
}
