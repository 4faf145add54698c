.postscript { color: var(--faint-ink); font-style: italic }
mark { padding: 0; background: none; color: var(--glow); text-shadow: var(--halo) }
