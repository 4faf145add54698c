.sheet { padding: 1.1rem 1.3rem 0.9rem; outline: 0 }
.lines { min-height: 8.6rem; margin: 0.3rem 0 }
.prompt { max-width: 24rem; margin: 0 auto; padding-top: 2rem; color: var(--faint-ink); font-style: italic; text-align: center }

.lines :global(ul) { gap: 0; min-height: 0 }
.lines :global(li) {
  display: flex;
  align-items: center;
  gap: 0.2rem;
  padding: 0.15rem 0;
  border: 0;
  border-bottom: 1px solid var(--rule);
  border-radius: 0;
  background: var(--paper);
  box-shadow: none;
  color: var(--ink);
}

.line { flex: 1; min-width: 0; margin: 0 }
.word {
  max-width: 100%;
  padding: 0 0.15em;
  border-radius: 0.35em;
  color: inherit;
  font-size: 1.25rem;
  line-height: 1.55;
  overflow-wrap: anywhere;
  transition: background 0.25s, color 0.25s, box-shadow 0.25s;
}
.known:not([aria-pressed="true"]) { text-decoration: underline dotted #8a5cf6; text-underline-offset: 0.22em }
.word:hover { background: #8a5cf633 }
.word[aria-pressed="true"] {
  background: var(--lamplight);
  box-shadow: 0 0 10px 1px #7c4dffaa;
  color: var(--glow);
  text-shadow: var(--halo);
}

.strike { padding: 0.4rem; color: var(--faint-ink) }
.strike:hover { color: var(--wax) }

footer { display: flex; flex-wrap: wrap-reverse; column-gap: 0.8rem; align-items: baseline; justify-content: space-between }
footer .greeting { margin-inline-start: auto }
footer small { color: var(--faint-ink) }

/* On an upright phone with a large font, the words need the paper's margins. */
@media (max-width: 19em) {
  .sheet { padding-inline: 0.3rem }
}

@media (forced-colors: active) {
  .lines :global(.sortable-handle) { background-image: radial-gradient(circle, currentColor 1.8px, transparent 2.3px); color: CanvasText; outline-color: CanvasText }
  .word { border-color: Canvas }
}
