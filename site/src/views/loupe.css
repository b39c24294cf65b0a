.loupe { display: grid; gap: 0.4rem; margin: 0; padding: 0.75rem; border-radius: 0.6rem; background: #182a29; color: #eef5f2 }
figcaption { margin: 0 0 0.3rem; color: inherit; font-size: inherit }

.strip { display: flex; flex-wrap: wrap; gap: 0.2rem 0.5rem }
.printed { --spot: #ffab91 }
.wanted { --spot: #93e2b1 }
.side { font-size: 0.8rem; line-height: 1.25 }
small { color: #a3bab6 }

@media (min-width: 40rem) {
  .side { width: 3.8rem }
  .side small { display: block }
}

.cells { display: grid; flex: 1 1 18rem; grid-template-columns: repeat(var(--count), minmax(0, 2.4rem)); gap: 2px; font-family: var(--mono) }
.leftward .cells { direction: rtl }
.cell { display: grid; text-align: center }
.cell small { font-size: 0.65rem }
.shape { display: grid; place-content: center; height: 2.2rem; border-radius: 0.25rem; background: #29413f; font-size: 1.1rem }
.named { color: #d5c2ff; font-size: min(0.62rem, 2.2vw); font-weight: 700 }
.blank, .ending { color: #a3bab6 }
.ending { background: none; font-weight: 400 }
.here .shape { background: var(--spot); color: #14201f }
.here small { color: var(--spot); font-weight: 700 }
