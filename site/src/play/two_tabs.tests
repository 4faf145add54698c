// Tabs share one save. One can fall behind it, because it was frozen or was waiting for an answer.
import json
import test_tabs { BrowserTab, css, open_tab }
import ../rules/drafts { perfect_week, played, write_in, written }
import ../rules/game { Game }
import ../rules/letter { Letter }
import ../rules/save { Saved }
import ./player {
  choose_week, go_home, go_on, open_desk, post, post_all, save_key, seal, start_over, take_back,
  write,
}
import ./screen { cabinet, chosen_week, flagged, message, today }

with test_tabs

fn save_text(game: Game, is_reading: Bool) -> Text {
  "\{\"game\":{json.encode(game)},\"is_reading\":{is_reading}}"
}

// Another tab saves this game, and this one doesn't hear of it.
fn miss(tab: BrowserTab, game: Game) {
  tab.store(:local, save_key, save_text(game, false), is_heard: false)
}

test "two tabs that each take a letter back throw neither draft away" {
  first = open_desk()
  second = open_tab("/")
  post_all(first, perfect_week(:quarry)[..2])
  write(first, [(:pack, "pack")])
  take_back(first)
  take_back(second)
  for words in ["wait station", "dig quarry", "pack"] {
    expect message(first) == words
    seal(first)
    go_on(first)
  }
}

test "a letter isn't posted from a tab that was previewing a different one" {
  tab = open_desk()
  write(tab, [(:wait, "wait"), (:lock, "lock")])
  var elsewhere = Game()
  write_in(edit elsewhere, written([(:mill, "mill")]))
  miss(tab, elsewhere)
  tab.click("Post the letter")
  expect today(tab) == "Mon" and message(tab) == "mill"
  expect tab.has_text(css(".toast"), "Another tab has changed the week")
  tab.click("Post it anyway")
  expect today(tab) == "Tue"
}

test "a tab that was left at the homecoming doesn't burn the next week" {
  tab = open_desk()
  post_all(tab, perfect_week(:quarry))
  go_home(tab)
  miss(tab, played(perfect_week(:mine)[..3]))
  start_over(tab, button: "Begin another week")
  expect today(tab) == "Thu"
}

test "a find that a tab shows on catching up with another Saturday is kept" {
  tab = open_desk()
  post_all(tab, perfect_week(:quarry))
  go_home(tab)
  tab.store(:local, save_key, save_text(played(perfect_week(:mine)), false))

  expect tab.is_visible("You found a whole barrowload of willemite: 4 of 4 stars")
  start_over(tab, button: "Begin another week")
  expect tab.is_visible("4 of 4 stars") and not tab.is_visible("at the mine")
}

test "a tab that was left at the desk can't call them back from Saturday without their find" {
  tab = open_desk()
  miss(tab, played(perfect_week(:mine)))
  take_back(tab)
  expect cabinet(tab) == ["at the cave", "at the quarry", "4 of 4 stars", "at the falls"]
}

test "a tab that was left at the dig keeps no find from a Saturday that hasn't begun" {
  tab = open_desk()
  post_all(tab, perfect_week(:quarry))
  tab.click("On to the dig")
  tab.store(:local, save_key, save_text(played(perfect_week(:mine)), true), is_heard: false)
  tab.click("Carry it home")
  expect tab.is_visible("Set out") and not tab.is_visible("Your cabinet")
}

test "a yes to starting over doesn't burn a letter that another tab has put aside since" {
  tab = open_desk()
  week = perfect_week(:quarry)
  post_all(tab, week[..1])
  tab.click("Start over")
  var elsewhere = taken_back(drafting(week[..2], week[2]))
  for sentence in week[1].visible() { elsewhere.remove(sentence) }
  miss(tab, elsewhere)
  tab.click("Burn them")
  expect flagged(tab) == [:wednesday] and tab.has_text(css(".toast"), "Another tab")
}

fn drafting(posted: [Letter], draft: Letter) -> Game {
  var game = played(posted)
  write_in(edit game, draft)
  game
}

fn taken_back(take game: Game) -> Game {
  game.take_back()
  game
}

// Weeks that differ in their drafts, marks and days, and in the letters posted or put aside.
fn some_weeks() -> List<Game> {
  (quarry, mine) = (perfect_week(:quarry), perfect_week(:mine))
  [
    drafting([], quarry[0]),
    played(quarry[..1]),
    drafting(quarry[..1], quarry[1]),
    drafting(quarry[..1], written([(:dig_tables, "dig"), (:quarry, "")])),
    drafting(mine[..1], quarry[1]),
    taken_back(drafting(quarry[..1], quarry[1])),
    played(quarry),
    played(mine),
  ]
}

fn saved(tab: BrowserTab) -> Saved { json.decode<Saved>(tab.stored(:local, save_key) else "") }

fn show(tab: BrowserTab, game: Game, is_reading: Bool) {
  tab.store(:local, save_key, save_text(game, is_reading))
  if tab.is_visible("On to the dig") { go_home(tab) }
}

// Presses a button, and says yes if it asks.
fn press(tab: BrowserTab, label: Str) {
  tab.click(label)
  if tab.count(css("dialog.confirm")) > 0 {
    tab.click(css(".confirm-buttons :is(.primary, .danger)"))
  }
}

fn writing_in(game: Game) -> List<Letter> {
  (game.sent + [game.draft] + game.aside.values()).filter(letter => not letter.lines.is_empty())
}

test "no button posts or destroys a letter that its tab hasn't shown" {
  set_time_limit(120s)
  weeks = some_weeks()
  (shown, is_reading) = (weeks[each(0..8)], each(false, true))
  tab = open_tab("/")
  show(tab, shown, is_reading)
  for label in tab.texts(css(".actions button:enabled, header button")) {
    if label is "Codebook" | "Lamp" { continue }
    for newest in weeks.filter(week => week != shown) {
      show(tab, shown, is_reading)
      miss(tab, newest)
      press(tab, label)
      after = saved(tab).game
      expect after.sent.size <= newest.sent.size
      for letter in writing_in(newest) {
        expect writing_in(after).has(letter) or writing_in(shown).has(letter)
      }
    }
  }
}

test "a tab that is ahead of the save, because the storage is full, can still play" {
  tab = open_desk()
  write(tab, [(:wait, "wait")])
  tab.set_storage_full(true)
  write(tab, [(:lock, "lock")])
  tab.click("Post the letter")
  expect today(tab) == "Tue" and tab.is_visible("meet at the lock")
  expect tab.has_text(css("body"), "couldn't be saved")
  press(tab, "Start over")
  expect today(tab) == "Mon"
}

test "two tabs write the same letter, and it is only posted once" {
  first = open_desk()
  second = open_tab("/")
  write(first, [(:wait, "wait")])
  write(second, [(:lock, "lock")])
  expect message(first) == "wait lock"
  first.click("Post the letter")
  expect second.is_visible("Where shall we dig?") and not second.is_visible("Post the letter")
}

test "a letter that one tab posts just before another takes a letter back is not lost" {
  first = open_desk()
  second = open_tab("/")
  write(first, [(:wait, "wait"), (:lock, "lock")])
  post(first)
  write(first, [(:search, "search"), (:cave, "cave")])
  first.click("Read her letter again")
  for label in ["Write back", "Post the letter"] { second.click(label) }
  first.click("Take my letter back")
  for tab in [first, second] {
    expect today(tab) == "Tue"
    expect message(tab) == "search cave"
    expect tab.texts(css(".plan li"))[..2] == ["meet at the lock", "dig at the cave"]
  }
}

test "a tab that has fallen behind can't move posted letters to another week" {
  tab = open_tab("/")
  tab.store(
    :local,
    save_key,
    `{"game":{"sent":[{"lines":[{"sentence":"wait"}]}]}}`,
    is_heard: false,
  )
  choose_week(tab, :wet)
  expect chosen_week(tab) == "First week" and tab.has_text(css(".toast"), "Another tab")
}

test "a letter that was previewed in one week isn't posted in another" {
  tab = open_desk()
  write(tab, [(:wait, "")])
  elsewhere = `{"game":{"week":"wet","draft":{"lines":[{"sentence":"wait"}]}}}`
  tab.store(:local, save_key, elsewhere, is_heard: false)
  tab.click("Post it anyway")
  expect chosen_week(tab) == "Wet week" and today(tab) == "Mon"
}
