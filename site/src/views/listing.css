.listing { flex: 1 1 14rem; min-width: 0; padding-block: 0.5rem; border: 1px solid var(--border); border-radius: 0.6rem }
.printed { --soft: var(--destructive-soft); --spot: #ffab91 }
.wanted { --soft: var(--success-soft); --spot: #93e2b1 }
h3, button { margin: 0 0.7rem 0.3rem; font-size: 0.85rem }
h3 small { font-weight: 400 }

.listed { display: flex; gap: 0.6rem; padding-inline: 0.4rem; font: 0.8rem/1.7 var(--mono) }
.listed.here { background: var(--soft) }
.line-number { flex: none; min-width: 2ch; color: var(--muted-foreground); text-align: right }
samp { padding: 0; background: none; font: inherit; overflow-wrap: anywhere }
mark { padding: 0; border-radius: 2px; background: var(--spot); color: #14201f }
