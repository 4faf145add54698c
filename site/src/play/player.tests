// What a player does, for the page tests. A test only clicks for itself where it stops partway
// through one of these.
import test_tabs { BrowserTab, css, open_tab }
import ../rules/drafts { written }
import ../rules/letter { Letter }
import ../rules/sentences { Sentence }
import ../rules/weeks { Week }
import ./screen { today }

// The page's own key isn't used, so that a change to it fails the tests of old saves.
pub const save_key = "letters-under-the-lamp"

// Comes back to the game once the browser's save has been replaced by this text.
pub fn reload_with(tab: BrowserTab, save: Str) {
  tab.store(:local, save_key, save)
  tab.reload()
}

pub fn open_desk() -> BrowserTab {
  tab = open_tab("/")
  tab.click("Write back")
  tab
}

pub fn open_week(week: Week) -> BrowserTab {
  tab = open_tab("/")
  choose_week(tab, week)
  tab.click("Write back")
  tab
}

pub fn choose_week(tab: BrowserTab, week: Week) { tab.click(css("#week-{week.name}")) }

// Finds a sentence in the tray, opening the leftovers if it is among them.
pub fn find_offer(tab: BrowserTab, sentence: Sentence) -> Text {
  offer = css("#offer-{sentence.name}")
  if not tab.is_visible(offer) { tab.click(css(".offers summary")) }
  offer
}

pub fn touch_word(tab: BrowserTab, sentence: Sentence, position: Int) {
  tab.click(css("#line-{sentence.name} .word:nth-child({position + 1})"))
}

pub fn copy_out(tab: BrowserTab, letter: Letter) {
  for line in letter.lines {
    tab.click(find_offer(tab, line.sentence))
    for position in line.marks { touch_word(tab, line.sentence, position) }
  }
}

// Each line is a sentence to choose, and the words to mark in it.
pub fn write(tab: BrowserTab, lines: [(Sentence, Str)]) { copy_out(tab, written(lines)) }

pub fn strike_out(tab: BrowserTab, sentences: [Sentence]) {
  for sentence in sentences { tab.click("Strike out: {sentence.text}") }
}

// Posts the draft whatever her verdict is, and stops at her reply.
pub fn seal(tab: BrowserTab) { tab.click(css(".desk .seal")) }

// Goes on from her letter, to the desk or to Saturday's first scene.
pub fn go_on(tab: BrowserTab) {
  tab.click(if today(tab) == "Sat" { "Set out" } else { "Write back" })
}

// Posts a draft that she will understand, and goes on from her reply.
pub fn post(tab: BrowserTab, letters: Int = 1) {
  for _ in 0..letters {
    tab.click("Post the letter")
    go_on(tab)
  }
}

// Posts a draft that she won't act on, and goes on from her reply.
pub fn post_anyway(tab: BrowserTab) {
  tab.click("Post it anyway")
  go_on(tab)
}

// Writes and posts each of these letters, starting at the desk.
pub fn post_all(tab: BrowserTab, letters: [Letter]) {
  for letter in letters {
    copy_out(tab, letter)
    seal(tab)
    go_on(tab)
  }
}

// Starts and ends at the desk.
pub fn take_back(tab: BrowserTab, letters: Int = 1) {
  for _ in 0..letters {
    tab.click("Read her letter again")
    tab.click("Take my letter back")
  }
}

// Goes from Saturday's first scene to its last.
pub fn go_home(tab: BrowserTab) {
  tab.click("On to the dig")
  tab.click("Carry it home")
}

// At the homecoming, the button that says "Begin another week" does this too.
pub fn start_over(tab: BrowserTab, button: Str = "Start over") {
  tab.click(button)
  tab.click("Burn them")
}
