.tally { display: flex; flex-wrap: wrap; align-items: baseline; justify-content: space-between; gap: 0.4rem 1rem }
.tally strong { font: 700 1.7rem/1 var(--font-heading) }
.tally ul, .by-test { display: flex; flex-wrap: wrap; gap: 0 0.9rem; margin: 0; padding: 0; list-style: none; font-size: 0.8rem }
li { margin: 0 }
.tally li::before { content: ""; display: inline-block; width: 0.6rem; height: 0.6rem; margin-right: 0.3rem; border-radius: 50%; background: var(--fill) }

.test-badges { display: flex; flex-wrap: wrap; gap: 2px; margin-bottom: 0.25rem; font-size: 0.8em }
.of-test { display: block }
.copied { margin-left: 0.4rem; color: var(--primary-text) }

.bar { display: flex; width: 100%; height: 0.6rem; overflow: hidden; border-radius: 1rem }
.bar span { background: var(--fill) }

@media (prefers-reduced-motion: no-preference) {
  .bar span { transition: flex-grow 300ms }
}
