.corrections :global(:is(td, tbody th)) { padding-block: 0.6rem; vertical-align: top }
.serial { display: grid; gap: 0.1rem }
.corrections :global(tr:has(.badge.warning)) { --row-background: var(--warning-soft) }
.reason { display: flex; flex-wrap: wrap; align-items: center; gap: 0.4rem }
