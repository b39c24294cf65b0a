.switches { display: grid; flex: 1; grid-template-columns: repeat(2, minmax(0, 1fr)); gap: 0.5rem }

@media (min-width: 48rem) {
  .switches { grid-template-columns: repeat(4, minmax(0, 1fr)) }
}

.switch {
  position: relative;
  display: grid;
  align-content: space-between;
  gap: 0.2rem;
  padding: 0.55rem 0.7rem;
  border: 1px solid var(--border);
  border-radius: 0.6rem;
  transition: background-color 150ms, border-color 150ms;
}

.switch:hover { border-color: var(--input) }
.switch.on { border-color: var(--primary); background: var(--selected) }

label { display: flex; align-items: center; justify-content: space-between; gap: 0.25rem; font-weight: 600; cursor: pointer }

/* The whole tile flips the switch, apart from its own controls. */
label::before { content: ""; position: absolute; inset: 0 }
input, select { position: relative }
select { justify-self: start; width: auto; max-width: 100%; min-height: 0; height: 1.6rem; padding-block: 0; font-size: 0.8rem }

@media (max-width: 26rem) {
  select { padding-inline: 0.25rem 1.4rem; font-size: 0.75rem }
}

.illustration, .effect, .fair-note { color: var(--muted-foreground); font-size: 0.8rem }
.illustration bdi { padding: 0.1rem 0.25rem; border-radius: 0.25rem; background: var(--secondary); color: var(--foreground); font: 0.75rem var(--mono) }
.on .illustration bdi { background: var(--card) }
.effect.decisive { color: var(--primary-text); font-weight: 600 }
.fair-note { align-self: center; padding-inline: 0.5rem; line-height: 1.35 }
