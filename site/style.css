@import "stet/look";

@palette { color: #0f6b68; gray: warm }

:root {
  --radius: 8px;
  --font-size: 15px;
  --font-serif: "Iowan Old Style", "Palatino Linotype", Palatino, Georgia, "Liberation Serif", serif;
  --font-heading: var(--font-serif);
  --desk: light-dark(#f5f2ea, #161513);
}

html, body { background: var(--desk) }

/* Anything that has a status takes its colors from these two variables. */
[data-status] { --tone: var(--muted-foreground); --wash: var(--secondary) }
[data-status="passed"], [data-status="within"] { --tone: var(--success); --wash: var(--success-soft) }
[data-status="failed"], [data-status="outside"] { --tone: var(--destructive); --wash: var(--destructive-soft) }
[data-status="rerun"] { --tone: var(--warning); --wash: var(--warning-soft) }

.verdict { display: inline-flex; align-items: center; gap: 0.3rem; color: var(--tone); font-size: 0.87rem; font-weight: 600; white-space: nowrap }

.app { max-width: 84rem; margin-inline: auto; padding: 0 1.5rem 3rem }

.masthead { display: flex; flex-wrap: wrap; align-items: center; gap: 0.5rem 1rem; padding-block: 1rem 0.5rem }
.masthead h1 { display: flex; align-items: center; gap: 0.6rem; margin: 0 auto 0 0; font-size: 1.45rem }
.masthead h1 svg {
  box-sizing: content-box;
  width: 1.25rem;
  height: 1.25rem;
  padding: 0.45rem;
  border-radius: 50%;
  background: var(--primary);
  color: var(--primary-foreground);
}

/* A sheet of paper on the desk. */
.sheet {
  --background: var(--card);
  min-width: 0;
  padding: 1rem 1.25rem 1.25rem;
  border: 1px solid var(--border);
  border-radius: 12px;
  background: var(--card);
}
.sheet > header { --gap: 0.5rem; margin-bottom: 0.75rem }
.sheet h2 { margin: 0; font-family: var(--font-serif); font-size: 1.25rem }

@media (max-width: 640px) {
  .app { padding-inline: 0.6rem }
  .masthead h1 { font-size: 1.2rem }
  .sheet { padding-inline: 0.75rem }
}
