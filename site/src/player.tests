// What a player does, for the page tests.
import test_tabs { BrowserTab, css, open_tab, role }
import ./rules/drafts { written }
import ./rules/letter { Letter }
import ./rules/sentences { Day, Relative, Sentence }
import ./rules/weeks { Week }

pub fn open_desk() -> BrowserTab {
  tab = open_tab("/")
  tab.click("Write back")
  tab
}

pub fn open_week(week: Week) -> BrowserTab {
  tab = open_tab("/")
  tab.click(css("#week-{week.name}"))
  tab.click("Write back")
  tab
}

// These go in the order Aunt Honoria, the Colonel, Granny, Cedric.
pub fn stages(tab: BrowserTab) -> List<Int> {
  Relative.all.map(relative => tab.count(css(".{relative.name} .reached")))
}

pub fn promises(tab: BrowserTab) -> List<Int> {
  tab.texts(css(".promises b")).map(count => count.to_int() else panic("{count} isn't a count"))
}

// Who has added a question to today's letter.
pub fn asker(tab: BrowserTab) -> Relative? {
  expect tab.count(css(".note")) <= 1
  Relative.all.first_where(relative => tab.count(css(".note.{relative.name}")) == 1)
}

// What the list says of each week, from the first to the worst.
pub fn bests(tab: BrowserTab) -> List<Int?> {
  Week.all.map(week => {
    best = "#week-{week.name} .best"
    if tab.count(css(best)) == 0 { return none }
    stars = tab.count(css("{best} .won"))
    expect tab.attribute(css(best), "aria-label") == "Best: {stars} of 4 stars"
    stars
  })
}

// The days that the row at the top flags, each of which has to tell a screen reader so too.
pub fn flagged(tab: BrowserTab) -> List<Day> {
  days =
    Day.all.filter(day => tab.count(css("header li:nth-child({Int(day) + 1}) .put-aside")) == 1)
  expect tab.count(css(".put-aside")) == days.size
  for day in days {
    expect tab.is_visible(role(:img, "A letter is put aside for {day.title}"))
  }

  days
}

// The sentences that the desk says each day's letter will lose, from Monday to Friday.
pub fn warned(tab: BrowserTab) -> List<(Day, List<Sentence>)> {
  warnings = Day.all
    .map(day => (day, quoted(tab, "#at-stake-{day.name}")))
    .filter(((_, sentences)) => not sentences.is_empty())
  expect tab.count(css(".at-stake")) == warnings.size
  for (day, _) in warnings {
    expect tab.has_text(css("#at-stake-{day.name}"), "{day.title}'s letter will lose")
  }

  warnings
}

// The sentences that the desk says today's letter has come back without.
pub fn missing(tab: BrowserTab) -> List<Sentence> {
  sentences = quoted(tab, ".shortfall")
  if sentences.is_empty() {
    expect tab.count(css(".shortfall")) == 0
  } else {
    expect tab.has_text(css(".shortfall"), "already posted")
  }

  sentences
}

fn quoted(tab: BrowserTab, within: Str) -> List<Sentence> {
  tab.texts(css("{within} q")).map(text => {
    Sentence.all.first_where(it => it.text == text) else panic("{text} isn't a sentence")
  })
}

pub fn copy_out(tab: BrowserTab, letter: Letter) {
  for line in letter.lines {
    offer = css("#offer-{line.sentence.name}")
    if not tab.is_visible(offer) { tab.click(css(".offers summary")) }
    tab.click(offer)
    for at in line.marks {
      tab.click(css("#line-{line.sentence.name} .word:nth-child({at + 1})"))
    }
  }
}

// Each line is a sentence to choose, and the words to mark in it.
pub fn write(tab: BrowserTab, lines: [(Sentence, Str)]) { copy_out(tab, written(lines)) }

// Posts a week of letters, starting at the desk, and sets out on Saturday.
pub fn post_all(tab: BrowserTab, letters: [Letter]) {
  for letter in letters {
    copy_out(tab, letter)
    tab.click(css(".desk .seal"))
    tab.click(css(".mail .seal"))
  }
}

// Starts and ends at the desk.
pub fn take_back(tab: BrowserTab, letters: Int = 1) {
  for _ in 0..letters {
    tab.click("Read her letter again")
    tab.click("Take my letter back")
  }
}

pub fn go_home(tab: BrowserTab) {
  tab.click("On to the dig")
  tab.click("Carry it home")
}
