.notebook { position: sticky; top: 0.5rem }
.pages { display: grid; grid-template-columns: repeat(auto-fit, minmax(min(17rem, 100%), 1fr)); align-items: center }
.notes { padding: 0.8rem 1rem 0.2rem }
h3 { color: var(--faint-ink) }
ul { margin: 0.2rem 0 0.7rem; padding: 0; line-height: 1.35; list-style: none }
li { margin: 0 }

.schemes li { display: flex; flex-wrap: wrap; align-items: center; gap: 0 0.5rem; color: var(--who) }
.schemes small { margin-inline-start: auto; color: var(--faint-ink); font-style: italic }
.pips { display: flex; gap: 2px }
.pips i { width: 0.6rem; height: 0.6rem; border: 1px solid; border-radius: 50%; transition: background 0.4s }
.pips .reached { background: currentColor }
.schemes .waiting-up { color: var(--alarm); font-weight: 700 }

h3 small { font-size: 0.85rem; font-style: italic; font-weight: 400; letter-spacing: 0; text-transform: none }
.promises { display: grid; grid-template-columns: 1fr 1fr; column-gap: 1.2rem }
.promises li { display: flex; align-items: center; justify-content: space-between; color: var(--who) }
.promises b { width: 1.35rem; border-radius: 50%; text-align: center }
.promises .waiting-up b { background: var(--who); color: var(--paper) }

.plan li { color: var(--faint-ink); font-style: italic }
.plan li::before { content: "?"; display: inline-block; width: 1.2rem }
.plan .settled { color: var(--secret); font-style: normal; font-weight: 700 }
.plan .settled::before { content: "◆" }

.loss { margin: -0.7rem 0 0.7rem; color: var(--alarm); line-height: 1.35 }
.loss::before { content: "×"; display: inline-block; width: 1.2rem; font-weight: 700 }

/* On an upright phone with a large font, each relative's promises need a line. */
@media (max-width: 19em) {
  .promises { grid-template-columns: 1fr }
}

@media (forced-colors: active) {
  .pips .reached { forced-color-adjust: none; color: CanvasText }

  /* The map keeps its colors, and this is the key to them. */
  .schemes b::before { content: ""; forced-color-adjust: none; display: inline-block; width: 0.7rem; height: 0.7rem; margin-inline-end: 0.4rem; border: 1px solid CanvasText; background: var(--who) }
}
