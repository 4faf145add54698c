.reply { display: grid; gap: 0.6rem; padding: 1.3rem clamp(1.1rem, 3vw, 2.2rem); font-size: 1.08rem; line-height: 1.4; animation: arrive 0.5s ease-out }
.reply p { margin: 0 }
.signature { text-align: end }
.worry { color: var(--alarm) }

.report { display: grid; grid-template-columns: auto 1fr; column-gap: 0.8rem }
.report :global(.cameo) { grid-row: span 2 }
.report q { color: var(--who); font-size: 0.95rem; font-style: italic }
