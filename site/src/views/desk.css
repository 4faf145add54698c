.desk { display: grid; grid-template-columns: minmax(0, 5fr) minmax(0, 7fr); align-items: start; gap: 0.8rem 1.5rem }
.asked { grid-column: 1 / -1; margin: 0; line-height: 1.35 }
.asked strong { display: block; color: var(--brass); font-size: 1.35rem; font-style: italic; font-weight: 400 }
.shortfall, .desk :global(.note) { grid-column: 1 / -1 }
.answer { margin: 0; font-size: 0.9rem }
.missing b, .caution b { color: var(--alarm) }
.caution { padding: 0.5rem 0.8rem; border-inline-start: 4px solid var(--alarm); line-height: 1.3 }
.caution :is(p, ul, li) { margin: 0 }
.caution ul { padding-inline-start: 1.1rem; font-style: italic }
.at-stake { margin-top: 0.7rem }
.writing { position: sticky; top: 0.5rem }

/* Whatever the keyboard moves to has to clear the preview. */
.desk :global(:is(button, summary)) { scroll-margin-bottom: 9rem }

@media (max-width: 720px) {
  .desk { display: block }
  .asked, .shortfall, .desk :global(:is(.note, .offers)) { margin-bottom: 0.8rem }

  /* This lets the preview stay in sight over the sentences as well as the sheet. */
  .writing { display: contents }
}
