/* desk.css has the preview follow the window. That leaves it no box, so each part paints its own. */
.preview { --inset: 1.1rem; color: #e6ddff }
.glance { --faint-ink: #a898dc; --secret: #ffe08a }
.gist, .glance .stars, .remarks { padding: 0.6rem var(--inset); border: 1px solid #8f6bff66; background: #1a0e3d }
.gist {
  display: flex;
  flex-wrap: wrap;
  align-items: baseline;
  justify-content: space-between;
  gap: 0.1rem 0.9rem;
  margin-top: 0.7rem;
  padding-bottom: 0.1rem;
  border-bottom: 0;
  border-radius: 10px 10px 0 0;
  background-image: radial-gradient(ellipse at 30% 0, #46209c, #1a0e3d 75%);
}
.glance .stars { display: grid; grid-template-columns: auto auto; gap: 0 0.5rem; margin: 0; padding-top: 0; border-top: 0; font-size: 0.85rem }
.remarks { display: grid; gap: 0.1rem; border-top: 0; border-radius: 0 0 10px 10px }
h3 { color: #c3b0ff }
p { margin: 0 }
.verdict { color: #ffb9a8; font-size: 0.9rem; font-weight: 700 }
.understood .verdict { color: var(--glow) }

.message {
  flex: 1 0 100%;
  min-width: 0;
  min-height: 1lh;
  margin: 0 calc(-1 * var(--inset));
  padding: 0 var(--inset);
  color: var(--glow);
  font-size: 1.6rem;
  letter-spacing: 0.06em;
  word-spacing: 0.25em;
  text-shadow: var(--halo);
  text-transform: uppercase;
  scrollbar-color: #a898dc transparent;
}
.thought, .hint { font-style: italic }
.worry { color: #ffd08a; font-style: italic }

@media (max-width: 45em), (max-height: 31.25em) {
  .preview { --inset: 0.7rem }
  .gist { padding-top: 0.4rem }
  .glance .stars { padding-bottom: 0.4rem; font-size: 0.78rem }
  .remarks { padding-block: 0.4rem }
  .glance h3 { letter-spacing: 0.02em }
  .verdict { font-size: 0.82rem }
  .message { font-size: 1.15rem }
}

/* On an upright phone with a large font, the stars need a line each. */
@media (max-width: 19em) {
  .glance .stars { grid-template-columns: auto }
}
