.building { stroke: #4a3f38; stroke-width: var(--outline, 2.2); stroke-linejoin: round }
