/* With no box of its own, the preview lets its top half follow the window up the whole desk. */
.preview { display: contents; color: #e6ddff }
.glance, .remarks { display: grid; gap: 0.1rem 0.9rem; padding: 0.6rem 1.1rem; border: 1px solid #8f6bff66 }
.glance {
  --faint-ink: #a898dc;
  --secret: #ffe08a;

  position: sticky;
  bottom: 0;
  z-index: 1;
  grid-template-columns: 1fr auto;
  align-items: baseline;
  margin-top: 0.7rem;
  border-radius: 10px 10px 0 0;
  background: radial-gradient(ellipse at 30% 0, #46209c, #1a0e3d 75%);
}
.remarks { border-top: 0; border-radius: 0 0 10px 10px; background: #1a0e3d }
h3 { color: #c3b0ff }
p { margin: 0 }
.verdict { color: #ffb9a8; font-size: 0.9rem; font-weight: 700 }
.understood .verdict { color: var(--glow) }
.message {
  grid-column: span 2;
  min-height: 1lh;
  color: var(--glow);
  font-size: 1.6rem;
  letter-spacing: 0.06em;
  word-spacing: 0.25em;
  text-shadow: var(--halo);
  text-transform: uppercase;
}
.glance :global(.merits) { display: grid; grid-column: span 2; grid-template-columns: auto auto; gap: 0 0.5rem; margin: 0; font-size: 0.85rem }
.thought, .hint { font-style: italic }
.worry { color: #ffd08a; font-style: italic }

@media (max-width: 720px), (max-height: 500px) {
  .glance, .remarks { padding: 0.4rem 0.7rem }
  .glance h3 { letter-spacing: 0.02em }
  .verdict { font-size: 0.82rem }

  /* A very long message scrolls, so as not to bury the words that would shorten it. */
  .message { max-height: 20dvh; margin: 0 -0.7rem; padding: 0 0.7rem; overflow-y: auto; font-size: 1.15rem }
  .glance :global(.merits) { font-size: 0.78rem }
}
