.outcome, .need, .test-badge {
  display: inline-flex;
  align-items: center;
  gap: 0.25rem;
  padding: 0.05rem 0.5rem;
  font-size: 0.8rem;
  white-space: nowrap;
}

.outcome { border-radius: 1rem; background: var(--soft); color: var(--ink); font-weight: 600 }
.test-badge { gap: 0.05rem; padding-inline: 0.25em; font-size: inherit; border-radius: 0.35rem; background: var(--soft); color: var(--ink); font-weight: 600 }
.needs { display: inline-flex; flex-wrap: wrap; gap: 0.25rem }
.need { border: 1px dashed var(--input); border-radius: 0.35rem }
.need.on { border: 1px solid var(--primary); background: var(--selected); color: var(--primary-text) }
