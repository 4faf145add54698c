.preview {
  display: grid;
  grid-template-columns: 1fr auto;
  align-items: baseline;
  gap: 0.1rem 0.9rem;
  padding: 0.8rem 1.1rem;
  border: 1px solid #8f6bff66;
  border-radius: 10px;
  background: radial-gradient(ellipse at 30% 0, #46209c, #1a0e3d 75%);
  color: #e6ddff;
}
h3 { color: #c3b0ff }
p { margin: 0 }
.verdict { color: #ffb9a8; font-size: 0.9rem; font-weight: 700 }
.understood .verdict { color: var(--glow) }
.message, .thought, .worry, .hint { grid-column: span 2 }
.message {
  min-height: 2.4rem;
  color: var(--glow);
  font-size: 1.6rem;
  letter-spacing: 0.06em;
  word-spacing: 0.25em;
  text-shadow: var(--halo);
  text-transform: uppercase;
}
.thought, .hint { font-style: italic }
.worry { color: #ffd08a; font-style: italic }
