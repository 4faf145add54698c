.result { margin-top: 0.3rem; padding: 0.8rem 1rem; border: 3px double var(--faint-ink) }
