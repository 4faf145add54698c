import test_tabs { BrowserTab, css }
import ../play/player { copy_out, go_home, open_desk, open_week, post_all, seal, write }
import ../play/screen { message, stars }
import ../rules/drafts { usual_week, written }
import ../rules/sentences { Day, Sentence }

with test_tabs

const no_dig = "We have nowhere to dig, so we shall earn no stars at all."
const no_meeting = "We have nowhere to meet, so we shall lose the star for a clean getaway."
const no_tool = "We have no tool, so we shall lose the star for the right tool."
const hint = "A sentence left over from an earlier day may do."
const wrong_tool = "A hammer is no use at the cave, where we need a rope."
const card_party = "At the bridge we shall run into Aunt Honoria's card party."

// The usual week, with nothing marked on these days.
fn unmarked_on(days: [Day]) -> List<Letter> {
  var letters = usual_week()
  for day in days {
    letters[Int(day)] = written(letters[Int(day)].visible().map(it => (it, "")))
  }

  letters
}

// The usual week, but Tuesday's message has no verb.
fn digless_week() -> List<Letter> {
  var letters = usual_week()
  letters[1] = written([(:quarry, "quarry")])
  letters
}

// Friday's desk, with that day's letter written.
fn open_friday(letters: [Letter]) -> BrowserTab {
  tab = open_desk()
  post_all(tab, letters[..4])
  copy_out(tab, letters[4])
  tab
}

// Everything that the preview says after her reading of the message.
fn expect_preview(tab: BrowserTab, remarks: [Str]) {
  expect tab.texts(css(".preview .thought ~ p")) == remarks.map(it => "“{it}”")
}

// Posts Friday's letter, reads her answer, and goes on to the homecoming.
fn expect_ending(tab: BrowserTab, warnings: [Str], earned: [Str]) {
  expect tab.texts(css(".preview .earned")) == earned.map(it => Text(it))
  seal(tab)
  expect tab.texts(css(".reply .worry"))
    == if warnings.is_empty() {
      []
    } else {
      ["I don't like how things stand. {warnings.join(" ")}"]
    }

  expect not tab.has_text(css(".reply"), "left over")
  tab.click("Set out")
  go_home(tab)
  expect stars(tab) == earned.map(it => Text(it))
  expect tab.has_text(css(".result h3"), ": {earned.size} of 4 stars")
}

test "she warns of nowhere to dig on Friday and on Saturday, and not before" {
  tab = open_desk()
  for letter in digless_week()[..4] {
    expect not tab.has_text(css(".preview"), "We have no")
    copy_out(tab, letter)
    expect not tab.has_text(css(".preview"), "We have no") and tab.count(css(".hint")) == 0
    seal(tab)
    expect not tab.has_text(css(".reply"), "We have no")
    tab.click("Write back")
  }

  expect_preview(tab, [no_dig, hint])
  copy_out(tab, digless_week()[4])
  expect tab.is_visible("She will understand")
  expect_preview(tab, [no_dig, hint])
  expect_ending(tab, [no_dig], earned: [])
}

test "leftover sentences answer the warning, but only in a message that she understands" {
  tab = open_friday(digless_week())
  write(tab, [(:dig_tables, "dig"), (:cave, "cave")])
  expect_preview(tab, [wrong_tool])
  tab.click("spare")
  expect tab.is_visible("She won't understand")
  expect_preview(tab, [no_dig, hint, "At the bridge we shall run into the Colonel's Beast hunt."])
  tab.click("spare")
  expect_ending(tab, [wrong_tool], earned: ["A clean getaway", "An undisturbed dig"])
}

test "in her Saturday letter too, what is missing comes before her other warnings" {
  var letters = digless_week()
  letters[3] = unmarked_on([:thursday])[3]
  letters[4] = written([(:avoid, "")])
  tab = open_friday(letters)
  expect_preview(tab, [no_dig, hint, card_party])
  expect_ending(tab, [no_dig, card_party], earned: [])
}

// The days on which nothing is marked, what she warns of, and the stars that are earned.
data Lapse { days: List<Day>, warnings: List<Str>, earned: List<Str> }

test "every mix of unanswered questions gets its warnings in order, with one hint" {
  (getaway, peace, tool) = ("A clean getaway", "An undisturbed dig", "The right tool")
  lapse = each(
    Lapse { days: [], warnings: [], earned: [getaway, peace, tool] },
    Lapse { days: [:monday], warnings: [no_meeting], earned: [peace, tool] },
    Lapse { days: [:tuesday], warnings: [no_dig], earned: [] },
    Lapse { days: [:wednesday], warnings: [no_tool], earned: [getaway, peace] },
    Lapse { days: [:monday, :tuesday], warnings: [no_dig, no_meeting], earned: [] },
    Lapse { days: [:monday, :wednesday], warnings: [no_meeting, no_tool], earned: [peace] },
    Lapse { days: [:tuesday, :wednesday], warnings: [no_dig, no_tool], earned: [] },
    Lapse {
      days: [:monday, :tuesday, :wednesday],
      warnings: [no_dig, no_meeting, no_tool],
      earned: [],
    },
  )
  tab = open_friday(unmarked_on(lapse.days))
  expect_preview(tab, if lapse.warnings.is_empty() { [] } else { lapse.warnings + [hint] })
  expect_ending(tab, lapse.warnings, lapse.earned)
}

test "a missing hour gets no warning" {
  tab = open_friday(unmarked_on([:thursday]))
  expect_preview(tab, [card_party])
  expect tab.is_visible("no hour fixed, so teatime")
  expect_ending(tab, [card_party], earned: ["An undisturbed dig", "The right tool"])
}

test "a missing disguise gets no warning" {
  tab = open_friday(usual_week()[..4] + [written([(:hide, "")])])
  expect_preview(tab, [])
  expect tab.is_visible("no disguise")
  expect_ending(tab, [], earned: ["A clean getaway", "An undisturbed dig", "The right tool"])
}

test "the desk shows the stars that the plan would earn with the draft posted" {
  tab = open_desk()
  expect tab.texts(css(".preview .merits li"))
    == ["A clean getaway", "An undisturbed dig", "The right tool", "A crowd to dig for you"]
  post_all(tab, usual_week()[..1])
  expect stars(tab) == []
  write(tab, [(:search, "search"), (:quarry, "quarry")])
  expect stars(tab) == ["A clean getaway", "An undisturbed dig"]
  write(tab, [(:cave, "")])
  expect stars(tab) == ["An undisturbed dig"]
}

fn is_in_sight(tab: BrowserTab, selector: Str, height: Int) -> Bool {
  box = tab.bounding_box(css(selector))
  box.height > 0 and box.y >= 0 and box.y + box.height <= F64(height)
}

test "on a phone, the message, her verdict and the stars stay in sight while choosing" {
  (width, height) = each((320, 568), (390, 800), (800, 390))
  tab = open_desk()
  tab.resize(width, height)
  for step in [
    "#offer-wait",
    "#offer-mill",
    "#line-wait .known:nth-child(4)",
    "#offer-meet_beast",
  ] {
    tab.click(css(step))
    expect [".message", ".verdict", ".merits"].all(part => is_in_sight(tab, part, height))
    expect not tab.bounding_box(css(".glance")).overlaps(tab.bounding_box(css(step)))
  }

  expect message(tab) == "wait"
}

test "on a small phone, even the longest message leaves most of the screen for choosing" {
  tab = open_week(:worst)
  tab.resize(320, 568)
  var letter = Letter()
  for sentence in [Sentence.meet_beast, :lock, :meet_author, :bridge] {
    letter.add(sentence)
    for at in 0..sentence.words().size { letter.toggle(sentence, at) }
  }

  copy_out(tab, letter)
  expect is_in_sight(tab, ".glance", 568) and tab.bounding_box(css(".glance")).height < 568 / 2
  expect not tab.overflows_horizontally(css("html"))
}

test "the preview shows the marked words in written order, and how she takes them" {
  tab = open_desk()
  write(tab, [(:meet_beast, "the meet"), (:bridge, "bridge")])
  expect tab.texts(css(".word[aria-pressed=true]")) == ["meet", "the", "bridge."]
  expect tab.texts(css(".preview p"))
    == ["She will understand", "meet the bridge", "“Right! We meet at the bridge.”"]
  tab.click("Beast")
  expect tab.texts(css(".preview p"))
    == ["She won't understand", "meet the Beast bridge", "“‘beast’? That isn't in our codebook.”"]
  tab.click("Beast")
  expect tab.is_visible("She will understand")
}
