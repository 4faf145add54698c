// Letters that are put aside when an earlier one is taken back, played on the page.
import test_tabs { BrowserTab, css, role }
import ./player { copy_out, flagged, open_desk, post_all, take_back, write }
import ./rules/drafts { usual_week }

with test_tabs

fn message(tab: BrowserTab) -> Text { tab.texts(css(".message")).join("") }

fn has_empty_sheet(tab: BrowserTab) -> Bool { tab.is_visible("0 of 4 sentences") }

// Posts the draft as it stands, and goes on from her reply.
fn post(tab: BrowserTab, letters: Int = 1) {
  for _ in 0..letters {
    tab.click(css(".desk .seal"))
    tab.click(css(".mail .seal"))
  }
}

// Wednesday's desk, with LEAVE DAWN put aside for Thursday.
fn back_from_thursday() -> BrowserTab {
  tab = open_desk()
  post_all(tab, usual_week()[..3])
  copy_out(tab, usual_week()[3])
  take_back(tab)
  tab
}

test "a draft is put aside without a question, counts for nothing, and is waiting on its day" {
  tab = back_from_thursday()
  expect tab.count(css("dialog")) == 0 and message(tab) == "pack hammer"
  expect flagged(tab) == [:thursday] and tab.is_visible("no hour fixed, so teatime")
  post(tab)
  expect message(tab) == "leave dawn" and flagged(tab) == [] and tab.count(css(".toast")) == 0
}

test "an empty sheet isn't put aside, and leaves the other days' letters alone" {
  tab = back_from_thursday()
  for sentence in usual_week()[2].visible() { tab.click("Strike out: {sentence.text}") }
  take_back(tab)
  expect flagged(tab) == [:thursday]
  post(tab)
  expect has_empty_sheet(tab)
  write(tab, [(:take_tricks, "take"), (:rope, "rope")])
  post(tab)
  expect message(tab) == "leave dawn"
}

test "starting over is offered for a letter that is put aside, says that it burns it, and does" {
  tab = open_desk()
  post_all(tab, usual_week()[..1])
  copy_out(tab, usual_week()[1])
  tab.click("Start over")
  expect tab.has_text(css("dialog"), "This week's letters will be burned, and")
  tab.click("Cancel")
  take_back(tab)
  tab.click("Start over")
  expect tab.has_text(css("dialog"), "will be burned along with all that you have put aside, and")
  tab.click("Cancel")
  expect flagged(tab) == [:tuesday]
  for step in ["Start over", "Burn them", "Write back"] { tab.click(step) }
  expect has_empty_sheet(tab) and flagged(tab) == [] and not tab.is_visible("Start over")
  write(tab, [(:wait, "wait"), (:mill, "mill")])
  post(tab)
  expect has_empty_sheet(tab)
}

test "the row of days fits a small phone with every flag showing" {
  tab = open_desk()
  tab.resize(320, 568)
  row = tab.bounding_box(css("header ol"))
  post_all(tab, usual_week()[..4])
  copy_out(tab, usual_week()[4])
  take_back(tab, letters: 4)
  expect flagged(tab).size == 4 and not tab.overflows_horizontally(css("html"))
  flagged_row = tab.bounding_box(css("header ol"))
  expect (flagged_row.width, flagged_row.height) == (row.width, row.height)
}

test "a sentence that an earlier letter has used doesn't come back, and the player is told" {
  tab = open_desk()
  post_all(tab, usual_week()[..3])
  write(tab, [(:meet_author, "meet"), (:mill, "mill"), (:start, "start"), (:dark, "dark")])
  take_back(tab, letters: 2)
  write(tab, [(:meet_author, "meet"), (:mill, "mill")])
  post(tab)
  expect tab.count(css(".toast")) == 0
  post(tab)
  expect tab.has_text(
    css(".toast"),
    "Thursday's letter comes back without 2 sentences that you have since posted.",
  )
  tab.reload()
  expect message(tab) == "start dark" and tab.count(role(:alert)) == 0
}
