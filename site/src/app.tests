// The page as a whole. Each view's tests lie beside it, and those that span screens are in play/.
import test_tabs { css, open_tab }
import ./play/player { open_desk, write }

with test_tabs

test "her letter and the desk fit a phone" {
  tab = open_tab("/")
  tab.resize(360, 740)
  expect not tab.overflows_horizontally(css("html"))
  tab.click("Write back")
  write(tab, [(:meet_beast, "meet"), (:station, "station")])
  expect not tab.overflows_horizontally(css("html"))
}

test "clicking about at random breaks nothing" {
  set_time_limit(120s)
  open_desk().run_random_steps(150)
}

test "choosing a week leaves the keyboard in the list, and posting takes it to the next screen" {
  tab = open_desk()
  tab.resize(390, 800)
  tab.focus(css("#week-bull"))
  tab.press("enter")
  expect tab.has_text(css(".reply"), "Farmer Gudge's bull") and tab.is_focused(css("#week-bull"))
  tab.click("Write back")
  write(tab, [(:wait, "wait"), (:bridge, "bridge")])
  tab.hover("Post the letter")
  expect tab.bounding_box(css("#room")).y < 0
  tab.click("Post the letter")
  expect tab.is_visible("Where shall we dig?")
  expect tab.bounding_box(css("#room")).y == 0 and tab.is_focused(css("#screen"))
}
