# Reviews

## 2027-01-09, at 40ca9ff

One small bug, in the layout. None was found in the rules, the saves or the letters that are put aside.

Tried on the served page, in Chromium:

- About 6,000 random steps (writing, posting, taking back, changing week, reloading), with 232
  Saturdays in the five weeks, beside a separate model of the rules. The message, verdict, stages,
  promises, stars, flags and each week's best always agreed. Those games earned at most 2 stars.
- The usual three-star week, taken back from its homecoming to Monday, and all twelve drags on a
  four-sentence letter that had come back.
- Double clicks on "Take my letter back", "Write back" and "Set out", on each day at six window sizes.
  None posted or changed a letter.
- Two tabs taking a letter back at once, starting over while another tab changes the week, a full
  storage, and 19 odd or damaged saves.
- Four long sentences with up to every word marked, in windows from 320 to 1536 px wide.

### Bug

**In a short desktop window, a very long message buries the whole sheet.** It is minor, since no
message that she understands is nearly so long, and nothing is lost.

- Input: a window of 1093 by 530, which is about what a 1366 by 768 laptop has at 125%. On Monday,
  choose the Beast, hens, playwright and bridge sentences, and mark their words one after another.
- Right answer: every word can still be reached, to mark it or to rub its mark out. README.md has you
  "touch the words that should glow", and at 320 by 568 a longer message leaves them all in reach.
- What happened: after the 49th of the 54 words, "Under her lamp" covers the sheet however the page is
  scrolled. No word, drag handle or strike-out button can be clicked. Unchoosing a sentence in the tray
  is still possible. It was also seen at 740 by 520, and for some of the words at 800 by 600, but not at
  1280 by 600 or 1366 by 650.

### For the owner to decide

These look deliberate, but each can cost a player something.

1. **Trying a sentence on an earlier day takes it out of a later letter for good.** In the wet week,
   post the usual start and write MEET (playwright) MILL START DARK. Take Wednesday's letter back, add
   MEET MILL to it, and post it. Take it back again, strike those two out, and post it as it first was.
   Thursday's letter is now just START DARK. If it had been MEET MILL alone, it comes back as an empty
   sheet. Nothing in the tray or the preview says that a later letter has those sentences, and the notice
   comes only after posting. README.md gives this rule, but the ticket asks for the letter back "marks and
   all". Should the desk warn first, or taking back restore them?
2. **Both signposted ways to another week burn the letters.** The ticket wants the same letters to be
   tried in another week, and only taking them all back does that. The list of weeks says "Start over to
   choose another week", which burns them after asking. The homecoming's main button, "Begin another
   week", burns all five without asking or saying so, and there is no way back. Should it ask, or keep them?
3. **A find that was dug is lost if Friday's letter is taken back before it is carried home.** Play the
   usual first week, set out, and go on to the dig: "You come away with a fine lump". Press "Rewrite
   Friday's letter", and start over. The cabinet is empty, though starting over at the dig keeps that
   find. README.md said that no week could be burned after setting out without its find being kept, and
   now gives this exception. Should taking the letter back keep the find too?
