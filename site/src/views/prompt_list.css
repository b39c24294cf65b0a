.prompts { display: grid; grid-template-columns: minmax(0, 1fr); align-items: start }

@media (min-width: 48rem) {
  .prompts { grid-template-columns: repeat(3, minmax(0, 1fr)); column-gap: 1.5rem }
}

small { display: block }
.stack { --gap: 0.4rem }
ul { display: flex; flex-wrap: wrap; gap: 0.3rem; margin: 0; padding: 0; list-style: none }
li { margin: 0; padding: 0.15rem 0.4rem; border-radius: 0.25rem; background: var(--secondary) }
samp { padding: 0; background: none; font: 0.8rem var(--mono); overflow-wrap: anywhere }
