header { display: flex; flex-wrap: wrap; align-items: center; gap: 0.6rem 1.8rem; padding: 0.8rem 0 }
h1 { margin: 0; font-size: 1.75rem; font-weight: 400; letter-spacing: 0 }
h1 em { color: var(--glow); text-shadow: var(--halo) }

ol { display: flex; gap: 0.35rem; min-width: 0; margin: 0 auto 0 0; padding: 0; list-style: none }
li { position: relative; width: 2.7rem; margin: 0; padding: 0.25rem 0; border: 2px dotted var(--desk-line); font-size: 0.85rem; text-align: center }
li[aria-current="step"] { border-color: var(--desk); background: var(--brass); color: #2c2a3a; font-weight: 700; rotate: -4deg }

/* It sits on its day's corner, and so takes no room in the row. */
.put-aside { position: absolute; top: -0.6rem; inset-inline-end: -0.25rem; display: flex; padding: 0.05rem 0.15rem; border-radius: 3px; background: var(--wax); color: #fff8ec; font-size: 0.8rem; rotate: 8deg }

.lamp { border-color: #a98bff; background: #3b1d8a; color: #f0e9ff }
.lamp[aria-pressed="true"] { background: #e3d6ff; box-shadow: 0 0 30px 10px #9160ff; color: #2b1466 }

/* On an upright phone with a large font, the days need two rows. */
@media (max-width: 19em) {
  ol { display: grid; grid-template-columns: repeat(3, auto) }
}

@media (forced-colors: active) {
  .put-aside { forced-color-adjust: none; background: CanvasText; color: Canvas }
}
