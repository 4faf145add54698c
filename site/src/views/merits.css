ul { display: flex; flex-wrap: wrap; gap: 0.2rem 1.3rem; margin: 0.4rem 0 0; padding: 0; font-size: 1rem; list-style: none }
li { display: flex; gap: 0.3rem; margin: 0; color: var(--faint-ink) }
.earned { color: var(--secret); font-weight: 700 }
.earned :global(svg) { fill: currentColor }
