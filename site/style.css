@import "stet/look";

@palette { color: #7c4dff; gray: warm }

:root {
  --font-sans: "Iowan Old Style", "Palatino Linotype", Palatino, Georgia, "Liberation Serif", serif;
  --font-heading: var(--font-sans);
  --font-size: 1rem;
}

body { background: #1d3833 }

/* The room by daylight. */
.room {
  --desk: #1d3833;
  --desk-light: #2f554b;
  --desk-text: #e9e2cb;
  --desk-line: #e9e2cb44;
  --brass: #e8c477;
  --paper: #fbf4e2;
  --ink: #2c2a3a;
  --faint-ink: #6f6757;
  --rule: #2c2a3a22;
  --wax: #b23a34;
  --alarm: #a32c26;
  --secret: #5c2fd0;
  --lamplight: #2b1466;
  --glow: #b6ff7d;
  --halo: 0 0 6px #8dff45aa, 0 0 18px #8dff4588;

  min-height: 100dvh;
  padding: 0 max(min(1rem, 16px), 2vw, 50vw - 44rem) 2rem;
  background: radial-gradient(ellipse 80rem 50rem at 45% 8rem, var(--desk-light), transparent) var(--desk);
  color: var(--desk-text);
  overflow-wrap: break-word;
}

/* The room under the ultraviolet lamp. */
.room.lamplit {
  --desk: #090518;
  --desk-light: #2d1470;
  --desk-text: #cbbcf5;
  --desk-line: #cbbcf544;
  --brass: #c9b0ff;
  --paper: #211253;
  --ink: #b8a8ee;
  --faint-ink: #9887d3;
  --rule: #b8a8ee22;
  --wax: #6a3de0;
  --alarm: #ffab9c;
  --secret: var(--glow);
}
.lamplit .dimmed { opacity: 0.75 }
.lamplit .held-letter rect { fill: #2b1466 }
.lamplit .invisible-ink { stroke: var(--glow); stroke-width: 3; stroke-linecap: round }
.lamplit :is(.invisible-ink, .route) { filter: drop-shadow(0 0 5px var(--glow)) }

#screen { display: grid; grid-template-columns: minmax(0, 1fr) clamp(19rem, 27vw, 24rem); align-items: start; gap: 1.5rem; outline: 0 }

/*
 * Here and in the views' sheets, a window is measured in em, since a larger font leaves less room.
 * A media query can't use a variable, so these sizes are written out wherever they are needed:
 *
 *   65.625em  1050 px at the usual 16 px font. Any narrower, and the notebook goes below the screen.
 *   45em      720 px, or a phone. The desk has one column.
 *   19em      the short side of a phone with a large font. It is 456 px at a 24 px font, but only
 *             304 px at the usual one, which is narrower than any phone.
 */
@media (max-width: 65.625em) {
  #screen { grid-template-columns: minmax(0, 1fr) }
}

/* Each relative has one color, wherever they appear. */
.aunt { --who: #a92f5c }
.colonel { --who: #8a5a0c }
.granny { --who: #2f7343 }
.cedric { --who: #235fa6 }
.lamplit .aunt { --who: #e58ab8 }
.lamplit .colonel { --who: #cfa874 }
.lamplit .granny { --who: #7bb8a0 }
.lamplit .cedric { --who: #85a8f5 }

/* In a picture that the lamp lights, whatever doesn't glow is tinted violet. */
.lights-out, .lamplit .picture svg { background: radial-gradient(at 50% 70%, #9670f5, #3d2494 85%); isolation: isolate }
.lamplit .map { background: radial-gradient(#4d2bb0, #1f0f5c); isolation: isolate }
:is(.lights-out, .lamplit) .daylit { mix-blend-mode: multiply }

.coat { fill: var(--who) }
.cameo { flex: none; width: min(2.5rem, 12.5vw); aspect-ratio: 1; border-radius: 50%; background: color-mix(in srgb, var(--who) 35%, var(--paper)) }

.room h2, .room h3 { margin: 0; font-size: 0.78rem; font-weight: 700; letter-spacing: 0.11em; text-transform: uppercase }
.room h2 { margin-bottom: 0.5rem }

.paper { border-radius: 3px; background: var(--paper); box-shadow: 0 1px 2px #0006, 0 10px 28px #0005; color: var(--ink); transition: background 0.5s, color 0.5s }
.notice { margin-bottom: 1rem; padding: 0.6rem 1rem; color: var(--alarm) }
.room :is(dialog, .toast) { background: var(--paper); color: var(--ink) }
.room dialog :is(h2, p) { color: inherit }
.prose { display: grid; grid-template-columns: minmax(0, 1fr); gap: 0.6rem; padding: 1.3rem clamp(1.1rem, 3vw, 2.2rem); font-size: 1.08rem; line-height: 1.4; animation: arrive 0.5s ease-out }
.prose p { margin: 0 }
.picture { overflow: hidden; border-radius: 10px 10px 0 0 }
.picture svg { display: block; width: 100% }
.greeting { margin: 0; font-size: 1.25rem; font-style: italic }

/* The one main button on each screen. */
.seal {
  height: auto;
  padding: 0.65rem 1.6rem;
  border: 0;
  border-radius: 2rem;
  background: var(--wax);
  box-shadow: inset 0 -3px 0 #0003, 0 3px 8px #0005;
  color: #fff8ec;
  font-size: 1.1rem;
  font-weight: 700;
}
.seal:hover:enabled { filter: brightness(1.12) }

.quiet { border: 1px solid var(--desk-line); border-radius: 2rem; background: none; box-shadow: none; color: var(--desk-text) }
.quiet:hover { background: #fff2 }

.actions { display: flex; flex-wrap: wrap; align-items: center; gap: 0.6rem; margin-top: 0.8rem }
.actions button { max-width: 100%; height: auto; white-space: normal }
.actions .seal { margin-inline-start: auto }

@keyframes arrive {
  from { opacity: 0; translate: 0 1.2rem; rotate: -1deg }
}

/* A contrast theme takes away fills and shadows, so whatever they say is said in the theme's colors. */
@media (forced-colors: active) {
  #room :is([aria-pressed="true"], [aria-current="step"], mark, .promises .waiting-up b) {
    forced-color-adjust: none;
    border-color: Highlight;
    outline-color: CanvasText;
    background-color: Highlight;
    box-shadow: none;
    color: HighlightText;
    text-shadow: none;
  }
  #room button:disabled { border-style: dashed; opacity: 1 }
  .paper, .seal { border: 1px solid }
}

@media (prefers-reduced-motion: reduce) {
  .room * { animation: none !important; transition: none !important }
}
