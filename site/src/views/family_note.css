.note { display: grid; grid-template-columns: auto minmax(0, 1fr); gap: 0.1rem 0.7rem; padding: 0.45rem 0.7rem; border: 1px dashed var(--who); border-radius: 3px; background: color-mix(in srgb, var(--who) 9%, var(--paper)); color: var(--ink); line-height: 1.3 }
.note :global(.cameo) { grid-row: span 2 }
.hand { margin: 0; color: var(--who) }
b { display: inline-block; max-width: 100% }

.aunt .hand { font-style: italic; letter-spacing: 0.03em }
.colonel .hand { font-variant: small-caps }
.granny .hand { font-family: "Bradley Hand", "Segoe Print", cursive }
.cedric .hand { font-family: "Apple Chancery", "Segoe Script", cursive; font-style: italic }
