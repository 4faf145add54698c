.desk { display: grid; grid-template-columns: minmax(0, 5fr) minmax(0, 7fr); align-items: start; gap: 0.8rem 1.5rem }
.asked { grid-column: 1 / -1; margin: 0; line-height: 1.35 }
.asked strong { display: block; color: var(--brass); font-size: 1.35rem; font-style: italic; font-weight: 400 }
.writing { position: sticky; top: 0.5rem }
.stack { --gap: 0.7rem }

@media (max-width: 720px) {
  .desk { grid-template-columns: minmax(0, 1fr) }
}
