:global(dialog):has(.codebook) { width: 40rem }
h2 { outline: 0 }
p { margin: 0 }
dl { display: grid; grid-template-columns: 2fr 3fr; gap: 0; width: 100%; margin: 0 }
dt, dd { margin: 0; padding: 0.25rem 0.6rem 0.25rem 0; border-bottom: 1px solid var(--rule) }
dt { color: var(--secret); font-weight: 700 }

/* On an upright phone with a large font, a verb's things go below it. */
@media (max-width: 19em) {
  dl { grid-template-columns: minmax(0, 1fr) }
  dt { padding-bottom: 0; border-bottom: 0 }
}
