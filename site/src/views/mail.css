.signature { text-align: end }
.worry { color: var(--alarm) }
.mishap { padding: 0.5rem 0.8rem; border-inline-start: 4px solid var(--alarm); background: color-mix(in srgb, var(--alarm) 9%, transparent) }

.report { display: grid; grid-template-columns: auto minmax(0, 1fr); column-gap: 0.8rem }
.report :global(.cameo) { grid-row: span 2 }
.report q { color: var(--who); font-size: 0.95rem; font-style: italic }
