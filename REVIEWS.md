# Reviews

## 2027-01-09, at 40ca9ff

One small bug, in the layout. None was found in the rules, the saves or the letters that are put aside.

Tried on the served page, in Chromium:

- About 6,000 random steps (writing, posting, taking back, changing week, reloading), with 232
  Saturdays in the five weeks, beside a separate model of the rules. The message, verdict, stages,
  promises, stars, flags and each week's best always agreed. Those games earned at most 2 stars.
- The usual three-star week, taken back from its homecoming to Monday, and all twelve drags on a
  four-sentence letter that had come back.
- Double clicks on "Take my letter back", "Write back" and "Set out", on each day at six window sizes.
  None posted or changed a letter.
- Two tabs taking a letter back at once, starting over while another tab changes the week, a full
  storage, and 19 odd or damaged saves.
- Four long sentences with up to every word marked, in windows from 320 to 1536 px wide.

### Bug

**In a short desktop window, a very long message buries the whole sheet.** It is minor, since no
message that she understands is nearly so long, and nothing is lost.

- Input: a window of 1093 by 530, which is about what a 1366 by 768 laptop has at 125%. On Monday,
  choose the Beast, hens, playwright and bridge sentences, and mark their words one after another.
- Right answer: every word can still be reached, to mark it or to rub its mark out. README.md has you
  "touch the words that should glow", and at 320 by 568 a longer message leaves them all in reach.
- What happened: after the 49th of the 54 words, "Under her lamp" covers the sheet however the page is
  scrolled. No word, drag handle or strike-out button can be clicked. Unchoosing a sentence in the tray
  is still possible. It was also seen at 740 by 520, and for some of the words at 800 by 600, but not at
  1280 by 600 or 1366 by 650.

### For the owner to decide

These look deliberate, but each can cost a player something.

1. **Trying a sentence on an earlier day takes it out of a later letter for good.** In the wet week,
   post the usual start and write MEET (playwright) MILL START DARK. Take Wednesday's letter back, add
   MEET MILL to it, and post it. Take it back again, strike those two out, and post it as it first was.
   Thursday's letter is now just START DARK. If it had been MEET MILL alone, it comes back as an empty
   sheet. Nothing in the tray or the preview says that a later letter has those sentences, and the notice
   comes only after posting. README.md gives this rule, but the ticket asks for the letter back "marks and
   all". Should the desk warn first, or taking back restore them?
2. **Both signposted ways to another week burn the letters.** The ticket wants the same letters to be
   tried in another week, and only taking them all back does that. The list of weeks says "Start over to
   choose another week", which burns them after asking. The homecoming's main button, "Begin another
   week", burns all five without asking or saying so, and there is no way back. Should it ask, or keep them?
3. **A find that was dug is lost if Friday's letter is taken back before it is carried home.** Play the
   usual first week, set out, and go on to the dig: "You come away with a fine lump". Press "Rewrite
   Friday's letter", and start over. The cabinet is empty, though starting over at the dig keeps that
   find. README.md said that no week could be burned after setting out without its find being kept, and
   now gives this exception. Should taking the letter back keep the find too?

## 2027-01-09, second review, at 7fcdd98

Two small bugs, both in how the page looks under a browser's accessibility settings. None was found in
the rules, the story or the saves. The bug and the questions above are still open.

Tried on the built page, in Chromium, where the first review hadn't looked:

- 89 whole games of 3 or 4 stars, in all five weeks and at all four sites, beside a separate model that
  takes each scheme's places from Winnie's replies and not from the map. Friday's stars, her warnings of
  being held up or interrupted, the final stages, Saturday's stars and the cabinet always agreed.
- The keyboard: tabbing both ways at seven window sizes, holding Enter down, the focus after a dialog or
  a strike-out, and posting while a sentence is lifted. Also the pictures' names for a screen reader.
- A finger: drags from end to end of a full sheet on upright and sideways phones, moving a sentence by
  two taps, and swiping over words.
- Double clicks or taps, at nine window sizes, on posting, "Read her letter again", Saturday's four
  buttons, striking out, "Start over" and "Burn them". None took a second step.
- Storage that is blocked or cleared, the Back button, a frozen tab, and the build from before the ticket
  (25cf1f1). Its save opens unharmed, and a tab still running it says that it can't save, and spoils nothing.
- Dark mode, forced colors, the lamp with a dialog open, and default font sizes of 20 and 24 px.

### Bugs

**1. With large text, an ordinary message buries the sheet.** This is the first review's bug, but it
takes only seven words, in a message that she understands. Nothing is lost.

- Input: the browser's font size at 24 px ("Very large"), in a window of 1093 by 530. In the wet week,
  after the usual start, write MEET (playwright) BESIDE THE MILL START AT DARK.
- Right answer: every word can be reached, since marking words is how the game is played.
- What happened: "Under her lamp" is 559 px tall, and covers the sheet however the page is scrolled. None
  of the 51 words, the drag handles or the strike-out buttons can be clicked. With MEET MILL START DARK
  it takes 449 of the 530 px. Everything was in reach at 20 px, and at 24 px in a window of 1280 by 560.

**2. With forced colors, every scheme is shown at stage 0.** That is the mode that Windows's contrast
themes turn on. It was tried by Chromium's emulation of it.

- Input: `forced-colors: active`, light or dark. In the wet week, after the usual start, write MEET
  (playwright) MILL START DARK, and look at "The family's Saturday".
- Right answer: 3, 3, 4 and 2 filled dots, as without that setting. The stages decide who asks a question.
- What happened: all twenty dots are empty. The map's circles are still right. Also, in the dark theme
  the dots that the sheet says to drag can hardly be seen. In the light theme a chosen sentence in the
  tray is cream on pale gray, and can hardly be read.

### For the owner to decide

Both follow from what README.md says, and are numbered on from the first review's.

4. **The notice of a lost sentence is likely to be gone before the letter is seen.** In question 1's
   steps, "Thursday's letter comes back without 2 sentences" shows for 15 seconds, over a reply of about
   360 words. It doesn't name the sentences. Whoever reads the reply and then writes back finds just START
   DARK, with nothing on the desk to say why. Should the desk say it?
5. **Putting the earlier build back loses the letters that are put aside.** Put Wednesday's and
   Thursday's aside, serve 25cf1f1 at the same address, reload, and mark one word. Both are gone from the
   save. README.md gives this as a limit, and it matters only if a release is rolled back. Is that acceptable?
