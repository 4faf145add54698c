import test_tabs { css, open_tab }
import ../play/player { copy_out }
import ../rules/drafts { usual_week }

with test_tabs

test "the lamp brings out the hint in her postscript" {
  tab = open_tab("/")
  expect tab.count(css("mark")) == 0
  tab.click("Lamp")
  expect tab.texts(css("mark")) == ["family", "will", "believe", "everything"]
}

test "each later postscript has its own hint, and Saturday's letter has none" {
  hints = [
    "spread your promises thinly",
    "old sentences can change plans",
    "choose the hour your enemy rests",
    "join whoever reaches the dig",
  ]
  tab = open_tab("/")
  tab.click("Lamp")
  for day, letter in usual_week() {
    tab.click("Write back")
    copy_out(tab, letter)
    tab.click("Post the letter")
    if hints.get(day) is some(hint) { expect tab.texts(css(".postscript mark")).join(" ") == hint }
  }

  expect tab.is_visible("It's today!") and tab.count(css(".postscript")) == 0
}
