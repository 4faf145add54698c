.weeks { display: flex; align-items: center; gap: 0.8rem; margin-bottom: 0.7rem }
ul { display: flex; gap: 0.35rem; margin: 0; padding: 0; list-style: none }
li { display: grid; margin: 0 }
p { margin: 0; font-size: 0.85rem; font-style: italic; opacity: 0.8 }

button { display: flex; align-items: center; gap: 0 0.4rem; padding: 0.25rem 0.7rem; border: 1px solid var(--desk-line); border-radius: 3px; color: var(--desk-text); font-size: 0.9rem }
button:hover:enabled { border-color: var(--brass) }
button:disabled { opacity: 0.7 }
button[aria-pressed="true"] { background: var(--paper); color: var(--ink); opacity: 1 }
button[aria-pressed="false"] b { font-weight: 400 }

.best, i { display: flex; min-width: 0; max-width: 100% }
i :global(svg) { max-width: 100% }
.best { color: var(--brass); font-size: 0.7rem }
[aria-pressed="true"] .best { color: var(--secret) }
.won :global(svg) { fill: currentColor }

@media (max-width: 65.625em) {
  .weeks { flex-wrap: wrap; gap: 0.3rem }
  .invitation { display: none }
  ul { display: grid; width: 100%; grid-template-columns: repeat(auto-fit, minmax(3.2rem, 1fr)); gap: 0.2rem }
  button { flex-direction: column; justify-content: start; min-width: 0; padding: 0.25rem 0; font-size: 0.8rem; line-height: 1.15; text-align: center; white-space: normal }
}

@media (max-width: 30em) {
  b { width: min-content }
}

@media (forced-colors: active) {
  [aria-pressed="true"] .best { color: inherit }
}
