ul { display: grid; gap: 0.45rem; margin: 0; padding: 0; list-style: none }

.slip {
  display: grid;
  grid-template-columns: auto minmax(0, 1fr);
  gap: 0.1rem 0.6rem;
  width: 100%;
  padding: 0.45rem 0.7rem;
  border-radius: 3px;
  background: color-mix(in srgb, var(--who) 9%, var(--paper));
  box-shadow: 0 2px 5px #0005;
  color: var(--ink);
  font-size: 0.98rem;
  line-height: 1.25;
  text-align: start;
  white-space: normal;
  transition: translate 0.15s, opacity 0.2s;
}
.slip :global(.cameo) { grid-row: span 2 }
.slip:hover:enabled { translate: 4px 0 }
.slip:disabled { opacity: 0.45 }
.slip small { color: var(--who); font-size: 0.82rem; font-style: italic }

.slip[aria-pressed="true"] { background: #0003; box-shadow: inset 0 0 0 1px var(--desk-line); color: var(--desk-text) }
.slip[aria-pressed="true"] small { color: inherit }

details { margin-top: 0.6rem; padding: 0; border: 0 }
summary { padding: 0.5rem 0; color: var(--desk-text) }
