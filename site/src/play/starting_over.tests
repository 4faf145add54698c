// Starting over burns the letters, so both of its buttons ask first.
import test_tabs { css }
import ../rules/drafts { usual_week }
import ./player { copy_out, go_home, open_desk, post, post_all, start_over, take_back, write }
import ./screen { cabinet, flagged, has_empty_sheet, today }

with test_tabs

test "starting over asks first, and goes back to Monday" {
  tab = open_desk()
  write(tab, [(:wait, "wait"), (:bridge, "bridge")])
  for step in ["Post the letter", "Start over", "Cancel"] { tab.click(step) }
  expect today(tab) == "Tue"
  start_over(tab)
  expect today(tab) == "Mon"
}

test "starting over is offered for a letter that is put aside, says that it burns it, and does" {
  tab = open_desk()
  post_all(tab, usual_week()[..1])
  copy_out(tab, usual_week()[1])
  tab.click("Start over")
  expect tab.has_text(css("dialog"), "This week's letters will be burned, and")
  tab.click("Cancel")
  take_back(tab)
  tab.click("Start over")
  expect tab.has_text(css("dialog"), "will be burned along with all that you have put aside, and")
  tab.click("Cancel")
  expect flagged(tab) == [:tuesday]
  start_over(tab)
  tab.click("Write back")
  expect has_empty_sheet(tab) and flagged(tab) == [] and not tab.is_visible("Start over")
  write(tab, [(:wait, "wait"), (:mill, "mill")])
  post(tab)
  expect has_empty_sheet(tab)
}

test "beginning another week asks first, and says how to keep the letters" {
  tab = open_desk()
  post_all(tab, usual_week())
  go_home(tab)
  tab.click("Begin another week")
  expect tab.texts(css("dialog :is(h2, p)")) == [
    "Begin another week?",
    "This week's letters will be burned, and it will be Monday again. Taking all your letters back lets you keep them for another week.",
  ]
  tab.click("Cancel")
  expect tab.is_visible("You found a fine lump of fluorite: 3 of 4 stars")
  expect today(tab) == "Sat"
  start_over(tab, button: "Begin another week")
  tab.click("Write back")
  expect today(tab) == "Mon" and has_empty_sheet(tab)
  expect flagged(tab) == [] and cabinet(tab)[1] == "3 of 4 stars"
}
