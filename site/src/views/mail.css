.signature { text-align: end }
.worry { color: var(--alarm) }

.report { display: grid; grid-template-columns: auto 1fr; column-gap: 0.8rem }
.report :global(.cameo) { grid-row: span 2 }
.report q { color: var(--who); font-size: 0.95rem; font-style: italic }
