# Letters Under the Lamp

This is a comedy in five letters, played on a web page. You and Winnie are planning a rock-collecting
expedition for Saturday, but all her post is read aloud at breakfast. So you write something innocent,
and mark the words that will glow under her ultraviolet lamp. She acts on those words, her family acts
on the letter, and on Saturday the two plots collide.

To play, run this and open http://127.0.0.1:8080. It needs Stet, and node 22.15 or later.

    stet run --watch

## Your first letter

1. Winnie asks, "Where shall we meet?" Press **Write back**.
2. Choose "I can hardly wait to taste Granny's damson jam again."
3. Choose "I have always longed for Aunt Honoria to teach me bridge."
4. On the sheet, touch **wait** and **bridge**. The preview, "Under her lamp", shows WAIT BRIDGE and
   says, "Right! We meet at the bridge."
5. Press **Post the letter**.

Her reply says, "We meet at the bridge. I have hidden two buns under the second arch." But the family
has heard the rest. Granny "will just do a pan or two of jam on Saturday", and Aunt Honoria has sent
for the cards: "There is to be a small card party on Saturday." Both schemes are now circles on the
map. Now switch on the **Lamp**, and her postscript gives you a hint: "spread your promises thinly".

## The rules

### Letters

You post one letter a day, from Monday to Friday. It has one to four sentences, which you can drag
into order or strike out. Each day offers new sentences, and the unused ones stay on offer, so a later
letter can change the plan. No sentence is posted twice. The hidden message is exactly the marked
words, in their written order.

### Winnie

Each day she asks one question about the plan, and hides a hint in her postscript. She knows just the
words in the **Codebook**, whatever their capitals, stops or possessives. She understands a message
just when she knows all its words, it has a verb, every verb is followed by a thing, every thing suits
the nearest verb before it, and no two orders disagree. Unless a mishap has ruled one out, she then
takes all of its orders and no others. On each question she follows the latest.

You can still post any other message. She does none of it, and her reply repeats her complaint and
says that she has done nothing.

### The family

The family responds only to the visible letter. Each sentence is matched by hand to a relative and a
reaction, and grows that relative's scheme by one stage, up to the fifth. A scheme spreads over the
places where you might meet or dig, and stops while its owner rests.

### The preview and her warnings

Before you post, the desk gives her verdict on the message, and her words open with "Right!" just when
she will act. It also forecasts the plan, the schemes and the stars. Posting brings about just that,
apart from any mishap, so Saturday gives the stars that Friday's desk showed.

Since she knows both plots, she warns of every star that will be lost, unless that is because the plan
has no dig, no meeting place, no tool or nobody to join. Her warnings come true, unless a later letter
or a mishap changes things. On Friday she first warns of nowhere to dig, nowhere to meet and no tool,
in that order and each with its cost, and says once that a leftover sentence may do. Her Saturday
letter repeats those that still apply, without the hint. A missing hour or disguise gets no warning.

### Saturday

There is a star each for a clean getaway, an undisturbed dig, the right tool, and getting a relative's
whole crowd to dig for you. You are held up at the meeting place, or interrupted at the dig, by just
those whose schemes cover it and who aren't resting, unless you avoid them, or join them at the dig.
The path between the two is safe. Joining or avoiding never moves a scheme, and the relatives react to
whoever they see without learning of the message.

The day has three scenes, which a reload starts again. The last is the homecoming, at night, with
breakfast cleared away. With no dig there are no stars, and the find is gravel.

### The cabinet

The cabinet has your best find of each of the four minerals, from any week, and the list of weeks
shows each week's best stars. Both are recorded when a find is kept, and play never worsens either.
A find is kept at the homecoming, or sooner if you start over or take Friday's letter back after
setting out. Before setting out there is none to keep, and gravel is never kept.

### The five weeks

Newcomers begin in the first week. You can choose any week while no letter is posted, which opens its
first letter and keeps your draft. After that the list stays in sight, but is switched off. Every week
can be played for four stars, and in the first so can every site.

| Harder week | Starts at stage 2, with no promises | Mishap, and the day of her letter |
|-|-|-|
| Wet | Granny | A flood takes the meeting place (Thursday) |
| Bull | the Colonel | A bull takes the dig (Wednesday) |
| Well | Cedric | The tool falls down the well (Thursday) |
| Worst | Aunt Honoria | The bull (Wednesday), then the flood (Thursday) |

Only these four have the next three rules, and only their desks count promises.

**Mishaps.** Once she has acted on the previous day's letter, the mishap rules out the plan's answer
for the rest of the week, or the bridge, the quarry or the hammer if there was none. No earlier answer
returns, and she asks again. The preview doesn't give a mishap away, and taking back the letter before
it undoes it. If a later message makes sense but orders a lost thing, the verdict is "She will refuse".
She then does none of it, and names the thing, or of two the one that was lost first.

**Silence is yes.** On Tuesday and Thursday, the relative whose scheme is at the lowest stage asks a
question. Ties go to Aunt Honoria, then the Colonel, Granny and Cedric. Any sentence for them in that
day's letter answers it. Otherwise their scheme grows two stages, up to the fifth, and Winnie tells of
each stage that it gains.

**Promises bind.** Each posted sentence is one promise to its relative, and so is each silence. One
who holds three or more waits up for you instead of resting, but can still be joined or avoided. Her
warnings and Saturday's scenes only mention it if you come at that relative's hour.

### Taking a letter back

You can take back the last letter that you posted, without being asked, and it becomes the draft again
as it was. The draft that was on the desk is put aside for its own day, unless it was empty, and the
row of days flags it. It counts for nothing until posting brings that day round again. Then it is the
draft once more, marks and all, and only you ever post it. These letters outlast a change of week, so
taking them all back keeps them for another, as the list of weeks says once a letter is posted.

### Missing sentences

A letter that is put aside doesn't reserve its sentences. While your draft uses one of them, the desk
warns of it just above the button that posts, and names the day and the sentence. If it has been
posted when that day comes, the letter comes back without it, and taking the earlier letter back then
doesn't restore it. Its desk says which sentences are missing and why, in every tab, until you post a
letter, take one back or start over.

### Starting over

"Start over" is offered whenever a letter is posted or put aside, and "Begin another week" does the
same at the homecoming. Both burn all the letters, and keep your choice of week. They ask first, and
say what will be burned and how to keep it.

### Saves and tabs

The browser saves the week, all its letters, the cabinet and each week's best, and every tab shares
them. Posting and starting over do nothing unless the saved week is the one that the tab showed,
including the letters that are put aside. The page then says that another tab has changed the week.
Taking a letter back and editing the draft act on the newest save.

An old save still opens, with no letters put aside. One from before there were five weeks opens in the
first, whose best is that cabinet's best.

A damaged save loses only its damaged parts, and a notice says so until it is dismissed.

- Letters that couldn't have been played give way to a fresh Monday, of the same week if that can be
  read.
- A find, a week's best or a letter put aside that can't be read is dropped, and the others stay, even
  if the week gives way. The cabinet is only checked for real sites and weeks and for 0 to 4 stars,
  since the letters that filled it are gone.
- A mark that is on no word is ignored, and text that isn't JSON loses everything.

### Large text, small windows and forced colors

At font sizes up to 24 px, on desktops and on phones either way up, everything on the sheet is in
reach whatever is marked, and no screen scrolls sideways. The preview follows the window, so her
verdict stays in sight while you mark words. A message that needs more than a fifth of the window's
height scrolls inside it. With very little room, the stars stay behind, below the sheet. The sheet
itself only follows you down the tray in a window that is tall enough for a full one.

With forced colors, as in Windows's contrast themes, every screen tells all that it does in the usual
ones. Whatever is chosen, marked or glowing has the theme's highlight, and a button that is switched
off has a dashed edge. The map and the pictures keep their colors, and a square beside each scheme is
the key to the map.

## Limits

- Stet's pages are experimental, and this one has only been tried in Chromium. Its emulation of forced
  colors hasn't been compared with Windows.
- A browser that is killed may lose its last minute or so. Closing or reloading the tab loses nothing,
  unless the page has said that it couldn't save.
- An earlier build of the page doesn't know of letters that are put aside, and drops them if it saves.
- Two tabs that save in the same instant may lose one of the two changes, as the browser has no lock.

## What is proved, and what is only tested

Three things are only tested, for every rule:

- **The page:** that a click or a drag takes the right step, and that the page shows and saves what
  the rules work out.
- **The wording** of her replies, complaints and warnings, of the notices and of Saturday's story.
- **The game's facts,** which the proofs take on trust: each sentence's words and listener, what each
  word means, which verbs suit which things, whom "him" or "her" means, each scheme's places and hour
  of rest, each site's tool, and each week's head start and mishaps.

| Rules | Proved | Also only tested |
|-|-|-|
| Letters | Play keeps to their limits, and offers every sentence that those allow. The message is the marked words. An edit changes only the word or the sentence that it is made to. | |
| Winnie | Which words she knows, when she understands and which orders she follows. The fault that she complains of is really there, and her reply repeats it. | Capitals, stops and possessives |
| The family | They hear every sentence, and marks make no difference. Only a sentence, a silence or a head start grows a scheme. | |
| The preview | The forecast takes up her orders and comes true, and "Right!" means that she will act. | |
| Her warnings | Which she gives, that each costs its star, and that she names just those who hinder you in the scenes. On Friday, only the crowd's star can be lost with no warning. | Their order |
| Saturday | What earns each star, and who hinders you. That is never a relative with no sentence, silence or head start. | |
| The cabinet | What keeping a find records, and that no step worsens one. No step leaves Saturday without its find once you have set out, or keeps one before. | That the homecoming keeps it before you leave |
| The five weeks | When a week can be chosen, and that the draft stays. The first has none of the three harder rules. | That four stars can be won |
| Mishaps | What one takes, that it stays out of the plan and isn't given away, and which messages she refuses. | Which of two losses she names |
| Silence and promises | Who asks and when, what a silence costs, and who waits up. | |
| Taking a letter back | It loses no writing, and what is put aside counts for nothing. Posting it all again, untouched and in the same week, leaves every letter as it was. | |
| Missing sentences | The desk warns of just those that posting costs, and then names just those until you post, take back or start over. Each has been posted. | |
| Starting over | No other step burns a letter, and the choice of week stays. It only follows a yes, which rests on Stet's experimental model of a page. | |
| Saves and tabs | Only posting sends a letter, and a tab never posts or burns one that it didn't show. A save is checked against the rules of play whenever it is read. | Reading an old or damaged save |
| Large text and forced colors | | All of it |

    stet prove           # proves the claims
    stet test            # runs the tests
    stet test --scripts  # also runs the scripts in test/

The tests need node and Chromium, which is found on PATH or by CHROME_PATH. The scripts also need
Python 3.10 or later, with no packages. They drive Chromium themselves, since a page test can't change
the browser's font or force its colors.

## The code

| In site/src | What it has |
|-|-|
| app.stet, state.stet | The page, and its state, which is kept in the browser |
| rules/game.stet, plots.stet | The steps of play, and how both plots are worked out from the letters |
| rules/save.stet, loading.stet | What is saved and how it may change, and how an old or damaged save is read |
| rules/game_proofs.stet, writing.stet | Claims and definitions that are only there for the prover |
| The rest of rules/ | One part of the game each, such as reading.stet for Winnie and outing.stet for Saturday |
| story/, art/, views/ | The prose, the SVG and the screens |
| play/ | Page tests of the rules that span screens, one file to a rule |

Every other test lies beside the file that it tests. The page tests take a player's actions from
play/player.tests, read the screen by play/screen.tests, and find their letters in rules/drafts.tests.
Two plain models are compared with random play: play/desk_model.tests in two tabs, and
rules/harder_weeks_model.tests in 400 games of each week. The scripts in test/ check the layout and
the forced colors, with the help of test/support.

The page uses Stet's look, icons, dialog, toasts, tooltips and extra/sortable. It leaves these out:

- extra/data_table, since the codebook is a six-entry glossary with nothing to sort.
- extra/zoomable, since the whole map has to stay in sight.
- extra/undo, since the list of posted letters is already the history.
- Tabs and menus for the list of weeks, since a choice changes the saved game rather than the view, and
  the best stars should show without opening anything.
- Toasts for the notices of a damaged save and of missing sentences, since one has to outlast a reload,
  and the other however long her reply takes to read.
