# Letters Under the Lamp

A comedy in five letters. You and Winnie are planning a rock-collecting expedition for Saturday, but
all her post is read aloud at breakfast. So you write something innocent, and mark the words that
will glow under her ultraviolet lamp. She acts on those. Her family acts on the letter.

    stet run --watch    # serves the page at http://127.0.0.1:8080
    stet test           # runs the tests, and with --scripts those in test/ too
    stet prove          # proves the claims

It is written in Stet, whose pages are experimental, and has only been tried in Chromium.

## How to play

1. Read Winnie's question. Switch on the **Lamp** to see the hint in her postscript.
2. Choose up to four sentences, drag them into order, and touch the words that should glow. She
   needs a verb and then a thing, as in MEET BRIDGE. The **Codebook** has her words.
3. Check what she will make of it, and watch the map. Every sentence grows one relative's scheme,
   which spreads over the places where you might meet or dig.
4. On Saturday the plots collide. There is a star each for a clean getaway, an undisturbed dig, the
   right tool, and getting a relative's whole crowd to dig for you.

Unused sentences stay on offer, so a later letter can change the plan, and a posted letter can be
taken back. The browser saves the week, any letters that are put aside, your best find of each of the
four minerals, and your best stars in each of the five weeks.

## Taking a letter back

Taking a letter back asks nothing, and puts the draft aside for its own day, unless the sheet is
empty. The row of days flags each day that has such a letter. When posting brings that day round
again, the letter is the draft once more, marks and all, and is no longer put aside. Until then it
counts for nothing with Winnie, her family or the forecast, and only you ever post it.

These letters outlast a reload and a change of week, so taking them all back keeps them for another
week. The list of weeks says so once a letter is posted. An older save has none. Starting over burns
them, and is offered whenever a letter is posted or put aside. "Begin another week", at the homecoming,
does the same. Both ask first, and say what will be burned and how to keep it.

No sentence is used twice, and that outranks "marks and all". A letter that is put aside doesn't
reserve its sentences, so an earlier letter may use one. While the draft does, the desk warns of it
just above the button that posts, and names the day and the sentence. If that has been posted when
the later letter's day comes, the later one comes back without it, and taking the earlier letter back
then doesn't restore it. Its desk says which sentences are missing and why, in every tab, until a
letter is posted or taken back, or you start over.

## The harder weeks

Newcomers begin in the first week. Any week can be chosen while no letter is posted, which keeps the
draft, and starting over keeps the choice. The list shows each week's best stars, recorded whenever a
find is kept. The cabinet is shared. A save from before there were five weeks opens in the first,
whose best is that cabinet's best.

| Week | Starts at stage 2, with no promises | Mishap, and the day of her letter |
|-|-|-|
| Wet | Granny | A flood takes the meeting place (Thursday) |
| Bull | the Colonel | A bull takes the dig (Wednesday) |
| Well | Cedric | The tool falls down the well (Thursday) |
| Worst | Aunt Honoria | The bull (Wednesday), then the flood (Thursday) |

These four have three more rules.

1. **Mishaps.** Once she has acted on the previous day's letter, the mishap rules out the plan's
   answer for the rest of the week, or the bridge, the quarry or the hammer if there was none. No
   earlier answer returns, and she asks again. She refuses the whole of a later message that orders
   the lost thing, though any other complaint comes first. The preview doesn't give a mishap away,
   and taking back the letter before it undoes it.
2. **The family writes back.** On Tuesday and Thursday, the relative whose scheme is at the lowest
   stage asks a question. Ties go to Aunt Honoria, then the Colonel, Granny, Cedric. Any sentence that
   they take to heart in that day's letter answers it. Otherwise they take silence for yes, which
   grows their scheme two stages, up to the fifth, and is one promise.
3. **Promises bind.** Each posted sentence is one promise to its relative. One who holds three or
   more waits up for you, and no longer rests at their hour. Joining and avoiding work as before.

In every week, the desk shows the stars that the plan would earn with the draft posted, and Saturday
gives just those that Friday's desk showed. Every week can be played for four stars.

## Large text, small windows and forced colors

At font sizes up to 24 px, on desktops and on phones either way up, everything on the sheet is in
reach whatever is marked, and no screen scrolls sideways. "Under her lamp" follows the window, so her
verdict stays in sight while you mark words. A message that needs more than a fifth of the window's
height scrolls inside it. With very little room, the stars stay behind, below the sheet. The sheet
itself only follows you down the tray in a window that is tall enough for a full one.

With forced colors, as in Windows's contrast themes, every screen tells all that it does in the usual
ones. Whatever is chosen, marked or glowing has the theme's highlight, and a button that is switched
off has a dashed edge. The map and the pictures keep their colors, and a square beside each scheme is
the key to the map.

All of this is only tested. A page test can't change the browser's font or force its colors, so the
Python scripts in test/ drive Chromium themselves, over every screen. They use its emulation of the
two themes, which hasn't been compared with Windows.

## Its rules

Each rule below says what is proved of it. Three things are only tested, for all of them:

- **The page:** that a click or a drag takes the right step, and that the page shows and saves what
  the rules work out.
- **The wording** of her replies, complaints and warnings, of the notices and of Saturday's story.
- **The game's facts,** which the proofs take on trust: how a sentence splits into words, and who takes
  it to heart; what each word means, which verbs suit which things, and whom "him" or "her" means; the
  places that a scheme covers at each stage, and its hour of rest; the tool that each site needs; and
  each harder week's head start and mishaps.

The tests drag by mouse, finger and keyboard, play long sessions in two tabs beside a plain model, and
press the buttons of a tab that has fallen behind the saved week. Another plain model, of the harder
weeks' rules, is compared with 400 random games of each week.

**The hidden message is exactly the marked words, in their written order.** This is proved. So is
what each edit does to a letter: marking changes that one word and leaves the visible letter alone, a
moved sentence lands where it was put with its marks, and adding or striking out a sentence disturbs
no other.

**The family responds only to the visible letter.** It is proved that they hear every sentence that
is posted, and that each grows its listener's scheme by one stage, up to the fifth. Nothing else grows
a scheme but a head start or a silence. Marking the same sentences differently changes no stage,
promise or question.

**Silence is yes, and promises bind.** It is proved that the family asks just on a harder week's
Tuesday and Thursday, and that the relative with the lowest scheme asks, with ties in the order above.
The question counts as two stages and one promise just when that day's letter has no sentence for
them. A relative's promises are their sentences and silences, and they wait up just when they hold
three or more in a harder week.

**What a mishap has ruled out never gets back into the plan,** or into the desk's forecast. This is
proved. So is that a mishap takes the plan's answer, or else the bridge, the quarry or the hammer, and
reopens only that question. The forecast never gives a mishap away, and the first week has none.

**Winnie knows both.** It is proved that she understands a message just when she knows all its words,
it has a verb, every verb is followed by a thing, every thing suits the nearest verb before it, and
no two orders disagree. If it orders a lost thing, she refuses it all and names the thing. Otherwise
she takes all of its orders and no others. On each question she follows the latest order, until a
mishap takes it. From a message that she doesn't understand she takes no order, and the fault that she
complains of is really there, in the words that she names.

**Before sending, you see how she will understand it, or that she won't.** It is proved that her
words in the preview open with "Right!" just when she will act. Otherwise her reply repeats the
complaint, and says that she has done nothing. The forecast takes up every order that she accepts, and
keeps the plan's other answers. Posting gives the plan and the schemes that were forecast, apart from
what a mishap then takes. Saturday is just as Friday's forecast had it, and so has the same stars.

**A tab never posts or throws away a letter that it didn't show.** It is proved that posting and
starting over do nothing unless the saved week is the one that the tab says it showed, including the
letters that are put aside. The page then says that another tab has changed the week. Taking a letter
back and editing the draft have no such check, and act on the newest save.

**No letter is burned without your being asked.** It is proved that the page only takes the step that
burns a week after a yes, whichever button was pressed, though that rests on Stet's experimental model
of a page. No other step changes what is written for any day, but for editing or posting the draft.

**Taking a letter back throws none of your writing away.** It is proved that every day keeps what was
written for it, marks and all, and that the draft is put aside just when it isn't empty. Choosing a
week or editing the draft leaves those letters alone. Posting makes the next day's letter the draft,
less only the sentences that have been posted since. Taking back any number of letters, and posting
them again untouched in the same week, leaves every letter as it was.

**Posting never costs another day's letter a sentence that the desk didn't warn of,** and the desk
warns of no other. This is proved. So is that the sentences named as missing are just those that the
letter came back without, that each has been posted, and that only posting, taking a letter back or
starting over changes that list.

**A letter that is put aside counts for nothing.** It is proved that the plan, the schemes, the
family's question, her reading of the draft, the forecast and the sentences on offer are the same
whatever is put aside. No step but posting sends a letter, and it sends only the draft.

**Her warnings come true,** unless a later letter or a mishap changes things. It is proved that the
relatives who hold you up or interrupt you in Saturday's scenes are just those that she named, and
that each warning costs its star. She warns of every star that will be lost, unless it is lost because
the plan has no dig, no meeting place, no tool or nobody to join.

**On Friday she says what is still missing.** Before her other warnings, Friday's preview warns of
nowhere to dig, nowhere to meet and no tool, in that order and each with its cost, and says once that
a leftover sentence may do. Her Saturday letter repeats those that still apply, without that hint. A
missing hour or disguise gets no warning. It is proved that she finds just those gaps, and only with
the fifth letter. On Friday, every star that she warns of is really lost, and only the crowd's can be
lost without a warning. The order of the warnings is only tested.

**Winnie knows a word just when the Codebook lists it.** This is proved for any word at all. That
capitals, stops and a possessive make no difference is only tested.

**Saturday is fair.** It is proved that you are held up or interrupted by just those whose schemes
cover the place and aren't resting, unless you avoid them, or join them at the dig. So it is never by
a relative whom you didn't write about, unless they had a head start or you left them unanswered. What
earns each star is proved too. That each site can be dug for four stars in the first week, and that
every week can be played for four, are only tested.

**The cabinet has your best finds.** It is proved that keeping a find records Saturday's stars for
that site and that week, where they are better, and changes nothing else. No step of play loses or
worsens a find that has been kept, or a week's best. Once you have set out, no step leaves that
Saturday without its find being kept, and until then none keeps anything. That the homecoming keeps
the find before you leave it, and how an old save is read, are only tested.

**A game keeps to the rules of play.** It has at most five posted letters, none of them empty, and at
most four sentences to a sheet. No sentence is used twice or before its day, or written on Saturday. A
letter is only put aside for a day that is still to come, and until then another letter may have the
same sentence. It is proved that play keeps to this, that every sentence which these rules allow is on
offer, and that taking a letter back makes it the draft again as it was. It is also proved that a week
can be chosen just while no letter is posted, that choosing keeps the draft, and that starting over
keeps the choice. A saved game is checked against the same rules whenever it is read. A saved cabinet
is only checked for real sites and weeks and 0 to 4 stars, since the letters that filled it are gone.

## Where the brief was silent

- A message that she won't understand can still be posted. She does none of it, and the family
  carries on regardless.
- Only the meeting place and the dig can be overrun, and not the path between them.
- Joining or avoiding a relative changes what the collectors do, and never where a scheme is. On
  Saturday the relatives react to whoever they see there, without learning of the message.
- Sentences are matched with their reactions by hand, so the family doesn't parse anything.
- A damaged save loses only its damaged parts, and a notice says so until it is dismissed. A week that
  breaks the rules of play gives way to a fresh Monday, of the same week if that can be read. A find, a
  week's best or a letter put aside that can't be read is dropped, and the others stay even if the week
  gives way. Text that isn't JSON loses everything. This is only tested. A saved mark that is on no
  word is ignored.
- Starting over or taking Friday's letter back during Saturday's scenes keeps that day's find, even
  at the meeting. Before setting out there is none to keep.
- A reload on Saturday starts that day's three scenes again.
- The homecoming is at night, with breakfast cleared away. With no dig, the find is a heap of gravel.
  That isn't kept, so it doesn't count as a week's best.
- Choosing a week opens its first letter. The list stays in sight once a letter is posted, but is
  switched off.
- The preview's verdict on a message that orders a lost thing is "She will refuse". If it orders two,
  she names the one that was lost first.
- A silence that takes a scheme from the fourth stage has only the fifth for her to tell of.
- Her warnings and Saturday's scenes mention that a relative has waited up only when the collectors
  come at that relative's hour. The first week's desk doesn't count promises, since none binds.

## Limits

- A browser that is killed may lose its last minute or so. Closing or reloading the tab loses nothing,
  unless the page has said that it couldn't save.
- An earlier build of the page doesn't know of letters that are put aside, and drops them if it saves.
- Two tabs that save in the same instant may lose one of the two changes, as the browser has no lock.

## The code

In site/src, rules/ has the game and its claims, story/ the prose and the claims on its scenes,
art/ the SVG and views/ the screens. rules/save.stet says what is saved and how it may change,
and week.stet keeps that in the browser.

The page uses Stet's look, icons, dialog, toasts, tooltips and extra/sortable. It leaves out
extra/data_table, since the codebook is a six-entry glossary with nothing to sort; extra/zoomable,
since the whole map has to stay in sight; extra/undo, since the list of posted letters is already the
history; and tabs and menus for the list of weeks, since a choice changes the saved game rather than
the view, and the best stars should show without opening anything. The notice of a damaged save isn't
a toast, since it has to outlast a reload. Nor is that of missing sentences, which has to wait for
however long her reply takes to read.
