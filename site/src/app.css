.app { max-width: 84rem; margin-inline: auto; padding: 0 1.5rem 3rem }

.masthead { display: flex; flex-wrap: wrap; align-items: center; gap: 0.5rem; padding-block: 0.9rem 0.4rem }
h1 { display: flex; align-items: center; gap: 0.6rem; margin: 0 auto 0 0; font-size: 1.5rem }
h1 :global(svg) {
  box-sizing: content-box;
  width: 1.25rem;
  height: 1.25rem;
  padding: 0.45rem;
  border-radius: 50%;
  background: var(--primary);
  color: var(--primary-foreground);
}

.screens { display: flex; flex-wrap: wrap; align-items: center; justify-content: space-between; gap: 0.4rem 1rem; margin-bottom: 0.8rem }
.screens :global([role="tablist"]) { max-width: 100%; margin: 0; border: 0; box-shadow: none }
.headline { margin: 0; color: var(--muted-foreground); font-size: 0.93rem }
main :global([role="tabpanel"]) { margin: 0; padding: 0 }

@media (max-width: 640px) {
  .app { padding-inline: 0.6rem }
  h1 { font-size: 1.2rem }
}
