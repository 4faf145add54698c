// A tab can be behind the saved week, because it was frozen or was waiting for an answer.
import json
import test_tabs { BrowserTab, css, open_tab }
import ./player { go_home, open_desk, post_all, write }
import ./rules/drafts { perfect_week, played, write_in, written }
import ./rules/game { Game }

with test_tabs

const key = "letters-under-the-lamp"

fn save_text(game: Game, is_reading: Bool) -> Text {
  "\{\"game\":{json.encode(game)},\"is_reading\":{is_reading}}"
}

// Another tab saves this game, and this one doesn't hear of it.
fn miss(tab: BrowserTab, game: Game) {
  tab.store(:local, key, save_text(game, false), is_heard: false)
}

fn today(tab: BrowserTab) -> Text { tab.texts(css("[aria-current=step]")).join("") }

test "a yes to throwing one draft away doesn't throw away another" {
  first = open_desk()
  second = open_tab("/")
  post_all(first, perfect_week(:quarry)[..2])
  write(first, [(:pack, "pack")])
  for label in ["Read her letter again", "Take my letter back"] { first.click(label) }
  for label in ["Take my letter back", "Take it back"] { second.click(label) }
  first.click("Take it back")
  expect today(first) == "Tue" and first.texts(css(".message")) == ["dig quarry"]
}

test "a letter isn't posted from a tab that was previewing a different one" {
  tab = open_desk()
  write(tab, [(:wait, "wait"), (:lock, "lock")])
  var elsewhere = Game()
  write_in(edit elsewhere, written([(:mill, "mill")]))
  miss(tab, elsewhere)
  tab.click("Post the letter")
  expect today(tab) == "Mon" and tab.texts(css(".message")) == ["mill"]
}

test "a tab that was left at the homecoming doesn't burn the next week" {
  tab = open_desk()
  post_all(tab, perfect_week(:quarry))
  go_home(tab)
  miss(tab, played(perfect_week(:mine)[..3]))
  tab.click("Begin another week")
  expect today(tab) == "Thu"
}
