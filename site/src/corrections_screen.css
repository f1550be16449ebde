.corrections :global(:is(td, tbody th)) { padding-block: 0.6rem; vertical-align: top }
.serial { display: grid; gap: 0.1rem }
