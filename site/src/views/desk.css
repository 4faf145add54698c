.desk { display: grid; grid-template-columns: minmax(0, 5fr) minmax(0, 7fr); align-items: start; gap: 0.8rem 1.5rem }
.winnies-question { grid-column: 1 / -1; margin: 0; line-height: 1.35 }
.winnies-question strong { display: block; color: var(--brass); font-size: 1.35rem; font-style: italic; font-weight: 400 }
.missing, .desk :global(.note) { grid-column: 1 / -1 }
.answer { margin: 0; font-size: 0.9rem }
.unanswered b, .caution b { color: var(--alarm) }
.caution { padding: 0.5rem 0.8rem; border-inline-start: 4px solid var(--alarm); line-height: 1.3 }
.caution :is(p, ul, li) { margin: 0 }
.caution ul { padding-inline-start: 1.1rem; font-style: italic }
.at-stake { margin-top: 0.7rem }

/* The preview follows the window down the tray, and so does the sheet if all of a full one would show. */
.writing { --preview-top: 0; align-self: stretch }

@media (min-height: 46em), (min-width: 78em) and (min-height: 38em) {
  .writing { --preview-top: auto; position: sticky; top: 0.5rem; align-self: start }
}

/* Whatever the keyboard moves to has to clear the preview. */
.desk { --clearance: min(20dvh + 9rem, 62dvh) }
.desk :global(:is(button, summary)) { scroll-margin-block: 0.5rem var(--clearance) }
.desk .actions button { scroll-margin-block: var(--clearance) 0.5rem }

@media (max-width: 45em) {
  .desk { display: block }
  .winnies-question, .missing, .desk :global(:is(.note, .offers)) { margin-bottom: 0.8rem }

  /* This lets the preview stay in sight over the sentences as well as the sheet. */
  .writing { --preview-top: auto; display: contents }
}
