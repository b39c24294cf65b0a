.test-input { display: flex; align-items: baseline; gap: 0.5rem; margin: 0; font-size: 0.8rem }
samp { max-height: 6rem; overflow-y: auto; font-family: var(--mono); white-space: pre-wrap; overflow-wrap: anywhere }
