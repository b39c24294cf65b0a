.output-field { width: 100%; min-height: 8.5rem; max-height: 14rem; font-family: var(--mono) }
