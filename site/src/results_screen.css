.sample { display: grid }
small { color: var(--muted-foreground); font-size: 0.8rem; font-weight: 400 }

.result { display: grid; grid-template-columns: minmax(0, 1fr); gap: 0; width: 13.5rem; max-width: 100%; padding: 0.15rem 0; background: none; text-align: start; white-space: normal; cursor: pointer }
.result:hover :is(strong, .verdict) { text-decoration: underline }
.top { display: flex; flex-wrap: wrap; align-items: baseline; justify-content: space-between; column-gap: 0.5rem }
.result[data-status="outside"] strong { color: var(--tone) }

@media (max-width: 640px) {
  .result { width: calc(100vw - 3rem) }
}
