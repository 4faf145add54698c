// What a player reads off the screen, for the page tests.
import test_tabs { BrowserTab, css, role }
import ../rules/sentences { Day, Relative, Sentence }
import ../rules/weeks { Week }

fn only_text(tab: BrowserTab, selector: Str) -> Text {
  [text] = tab.texts(css(selector)) else panic("there isn't just one {selector}")
  text
}

// The day as the row at the top spells it, such as "Mon".
pub fn today(tab: BrowserTab) -> Text { only_text(tab, "[aria-current=step]") }

pub fn chosen_week(tab: BrowserTab) -> Text { only_text(tab, ".weeks [aria-pressed=true] b") }

// The words that glow under her lamp.
pub fn message(tab: BrowserTab) -> Text { only_text(tab, ".message") }

pub fn has_empty_sheet(tab: BrowserTab) -> Bool { tab.is_visible("0 of 4 sentences") }

// The title of each star that is earned, in the preview or at the homecoming.
pub fn stars(tab: BrowserTab) -> List<Text> { tab.texts(css(".earned")) }

// What the notebook says that the mishaps have taken.
pub fn losses(tab: BrowserTab) -> List<Text> { tab.texts(css(".loss")) }

// What the cabinet says of the cave, the quarry, the mine and the falls.
pub fn cabinet(tab: BrowserTab) -> List<Text> { tab.texts(css(".shelf small")) }

// These go in the order Aunt Honoria, the Colonel, Granny, Cedric.
pub fn stages(tab: BrowserTab) -> List<Int> {
  Relative.all.map(relative => tab.count(css(".{relative.name} .reached")))
}

pub fn promises(tab: BrowserTab) -> List<Int> {
  tab.texts(css(".promises b")).map(count => count.to_int() else panic("{count} isn't a count"))
}

// Who has added a question to today's letter.
pub fn asker(tab: BrowserTab) -> Relative? {
  expect tab.count(css(".note")) <= 1
  Relative.all.first_where(relative => tab.count(css(".note.{relative.name}")) == 1)
}

// What the list says of each week, from the first to the worst.
pub fn bests(tab: BrowserTab) -> List<Int?> {
  Week.all.map(week => {
    best = "#week-{week.name} .best"
    if tab.count(css(best)) == 0 { return none }
    stars = tab.count(css("{best} .won"))
    expect tab.attribute(css(best), "aria-label") == "Best: {stars} of 4 stars"
    stars
  })
}

// The days that the row at the top flags, each of which has to tell a screen reader so too.
pub fn flagged(tab: BrowserTab) -> List<Day> {
  days =
    Day.all.filter(day => tab.count(css("header li:nth-child({Int(day) + 1}) .put-aside")) == 1)
  expect tab.count(css(".put-aside")) == days.size
  for day in days {
    expect tab.is_visible(role(:img, "A letter is put aside for {day.title}"))
  }

  days
}

// The sentences that the desk says each day's letter will lose, from Monday to Friday.
pub fn warned(tab: BrowserTab) -> List<(Day, List<Sentence>)> {
  warnings = Day.all
    .map(day => (day, quoted(tab, "#at-stake-{day.name}")))
    .filter(((_, sentences)) => not sentences.is_empty())
  expect tab.count(css(".at-stake")) == warnings.size
  for (day, _) in warnings {
    expect tab.has_text(css("#at-stake-{day.name}"), "{day.title}'s letter will lose")
  }

  warnings
}

// The sentences that the desk says today's letter has come back without.
pub fn missing(tab: BrowserTab) -> List<Sentence> {
  sentences = quoted(tab, ".missing")
  if sentences.is_empty() {
    expect tab.count(css(".missing")) == 0
  } else {
    expect tab.has_text(css(".missing"), "already posted")
  }

  sentences
}

fn quoted(tab: BrowserTab, within: Str) -> List<Sentence> {
  tab.texts(css("{within} q")).map(text => {
    Sentence.all.first_where(it => it.text == text) else panic("{text} isn't a sentence")
  })
}
