.corrections :global(:is(td, tbody th)) { vertical-align: top }
.serial { display: grid; gap: 0.1rem }
.reason { display: flex; flex-wrap: wrap; align-items: center; gap: 0.4rem }

/* In a card, each part of a correction has the whole width. */
@media screen and (max-width: 640px) {
  .reason, .corrections :global(ul) { width: calc(100vw - 3rem) }
}

@media screen and (min-width: 641px) {
  .corrections :global(:is(td, tbody th)) { padding-block: 0.6rem }
}

@media print {
  .corrections :global(table) { font-size: 0.85rem }
}
