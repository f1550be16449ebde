.app { max-width: 84rem; margin-inline: auto; padding: 0 1.5rem 3rem }

.masthead { display: flex; flex-wrap: wrap; align-items: center; gap: 0.5rem; padding-block: 0.9rem 0.4rem }
/* Undo stays within reach, and the menu of runs keeps its place while the page scrolls under it. */
@media (min-width: 800px) {
  .masthead { position: sticky; top: 0; z-index: 10; margin-inline: -1.5rem; padding-inline: 1.5rem; background: var(--desk) }
}

h1 { display: flex; align-items: center; gap: 0.6rem; margin: 0; font-size: 1.5rem }
h1 :global(svg) {
  box-sizing: content-box;
  width: 1.25rem;
  height: 1.25rem;
  padding: 0.45rem;
  border-radius: 50%;
  background: var(--primary);
  color: var(--primary-foreground);
}

.motto { margin: 0.2rem auto 0 0.6rem; color: var(--muted-foreground); font-family: var(--font-serif); font-size: 1rem; font-style: italic }

.screens { display: flex; flex-wrap: wrap; align-items: center; justify-content: space-between; gap: 0.4rem 1rem; margin-bottom: 0.8rem }
.screens :global([role="tablist"]) { max-width: 100%; margin: 0; border: 0; box-shadow: none }
.headline { margin: 0; color: var(--muted-foreground); font-size: 0.93rem }
main :global([role="tabpanel"]) { margin: 0; padding: 0 }

.unsaved { position: sticky; bottom: 0.5rem; z-index: 10; display: flex; align-items: center; gap: 0.5rem 1rem; margin: 1rem 0 0; box-shadow: 0 0 0 0.5rem var(--desk) }
.unsaved p { flex: 1; margin: 0 }

@media (max-width: 640px) {
  .app { padding-inline: 0.6rem }
  h1 { font-size: 1.2rem }
  .screens :global([role="tablist"]) { flex-wrap: wrap; gap: 0 1.1rem; width: 100% }
  .screens :global([role="tab"]) { font-size: 0.9rem }
}

@media (max-width: 1200px) {
  .motto { display: none }
  h1 { margin-inline-end: auto }
}
