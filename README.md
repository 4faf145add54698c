# Letters Under the Lamp

A comedy in five letters. You and Winnie are planning a rock-collecting expedition for Saturday, but
all her post is read aloud at breakfast. So you write something innocent, and mark the words that
will glow under her ultraviolet lamp. She acts on those. Her family acts on the letter.

    stet run --watch    # serves the page at http://127.0.0.1:8080
    stet test           # runs the tests
    stet prove          # proves the claims

It is written in Stet, whose pages are experimental, and has only been tried in Chromium.

## How to play

1. Read Winnie's question. Switch on the **Lamp** to see the hint in her postscript.
2. Choose up to four sentences, drag them into order, and touch the words that should glow. She
   needs a verb and then a thing, as in MEET BRIDGE. The **Codebook** has her words.
3. Check what she will make of it, and watch the map. Every sentence grows one relative's scheme,
   which spreads over the places where you might meet or dig.
4. On Saturday the plots collide. There is a star each for a clean getaway, an undisturbed dig, the
   right tool, and getting a relative's whole crowd to dig for you.

Unused sentences stay on offer, so a later letter can change the plan, and a posted letter can be
taken back. The browser saves the week, and your best find of each of the four minerals.

## Its rules

**The hidden message is exactly the marked words, in their written order.** This is proved, as is
that marking leaves the visible letter alone, and that reordering loses no sentence or mark.
Splitting a sentence into words, and that a click marks the word that was clicked, are only tested.

**The family responds only to the visible letter.** It is proved that they hear every sentence that
is posted, and that their schemes are the same however those sentences are marked. That the replies
and the map report those schemes correctly is only tested.

**Winnie knows both.** It is proved that each order she takes has its verb and then its thing among
the marked words, that she never passes over a word that she doesn't know, and that on each question
she follows the latest order. What each word means, and that she does understand a good message, are
only tested. So is her use of the visible letter: she knows whom a marked "him" or "her" means, and
warns you where the two plots will cross.

**Before sending, you see how she will understand it, or that she won't.** It is proved that posting
a letter gives the plan and the schemes that were forecast for it. That the page shows that forecast
is only tested.

It is also proved that you are never held up by a relative whom you didn't write about or arranged to
avoid, and that adding a find to the cabinet never displaces a better one. The stars, the story,
saving, and that each site can be dug for four stars are only tested.

## Where the brief was silent

- A message that she won't understand can still be posted. She does none of it, and the family
  carries on regardless.
- Only the meeting place and the dig can be overrun, and not the path between them.
- Joining or avoiding a relative changes what the collectors do, and never where a scheme is. On
  Saturday the relatives react to whoever they see there, without learning of the message.
- Sentences are matched with their reactions by hand, so the family doesn't parse anything.
- A reload on Saturday starts that day's three scenes again.

## The code

In site/src, rules/ has the game and its claims, story/ the prose, art/ the SVG and views/ the
screens. week.stet has the saved state.

The page uses Stet's look, icons, dialog and extra/sortable. It leaves out extra/data_table, since the
codebook is a six-entry glossary with nothing to sort; extra/zoomable, since the whole map has to stay
in sight; and extra/undo, since the list of posted letters is already the history.
