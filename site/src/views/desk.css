.desk { display: grid; grid-template-columns: minmax(0, 5fr) minmax(0, 7fr); align-items: start; gap: 0.8rem 1.5rem }
.winnies-question { grid-column: 1 / -1; margin: 0; line-height: 1.35 }
.winnies-question strong { display: block; color: var(--brass); font-size: 1.35rem; font-style: italic; font-weight: 400 }
.missing, .desk :global(.note) { grid-column: 1 / -1 }
.answer { margin: 0; font-size: 0.9rem }
.unanswered b, .caution b { color: var(--alarm) }
.caution { padding: 0.5rem 0.8rem; border-inline-start: 4px solid var(--alarm); line-height: 1.3 }
.caution :is(p, ul, li) { margin: 0 }
.caution ul { padding-inline-start: 1.1rem; font-style: italic }
.at-stake { margin-top: 0.7rem }

/*
 * The rest of this sheet keeps her verdict in sight while sentences are chosen and words marked.
 * preview.css only says how the preview looks. Its `.glance` is the `.gist`, which has the verdict
 * and the message, and the stars below that.
 */

/* The glance waits at the foot of the window until its own place scrolls up. A sticky box can't leave its parent's, so the preview has none. */
.writing :global(.preview) { display: contents }
.writing :global(.glance) { position: sticky; bottom: 0; z-index: 1 }

/* A long message scrolls, so as not to bury the words that would shorten it. */
.desk { --max-message-height: 20dvh }
.writing :global(.message) { max-height: var(--max-message-height); overflow-y: auto }

/*
 * Whatever the keyboard moves to has to clear the glance, which is the message and some 9rem more.
 * The cap leaves a short window room for the control itself. Only the actions come below the glance.
 */
.desk { --clearance: min(var(--max-message-height) + 9rem, 62dvh) }
.desk :global(:is(button, summary)) { scroll-margin-block: 0.5rem var(--clearance) }
.desk .actions button { scroll-margin-block: var(--clearance) 0.5rem }

/* Beside the tray, the sheet and the preview follow the window down together. */
.writing { position: sticky; top: 0.5rem }

/*
 * In a short window that would hide the end of a full sheet, so only the glance follows, at the top.
 * From 78em wide, the sentences wrap less, and a full sheet needs less height.
 */
@media (45em < width < 78em) and (height < 46em), (width >= 78em) and (height < 38em) {
  .writing { position: static; align-self: stretch }
  .writing :global(:is(.glance, .gist)) { top: 0 }
}

/* In one column, `.writing` gives up its box too, so that the glance can follow over the tray. */
@media (max-width: 45em) {
  .desk { display: block }
  .winnies-question, .missing, .desk :global(:is(.note, .offers)) { margin-bottom: 0.8rem }
  .writing { display: contents }
}

/* On a phone with a large font, if it is sideways or short, the gist follows without the stars. */
@media (max-height: 19em), (max-width: 19em) and (max-height: 30em) {
  .writing :global(.glance) { display: contents }
  .writing :global(.gist) { position: sticky; bottom: 0; z-index: 1 }
}
