// The page as a whole. Each view's tests lie beside it, and those that span screens are in play/.
import test_tabs { css, open_tab }
import ./play/player { open_desk, write }
import ./play/screen { message, stages }

with test_tabs

test "the first letter in README.md plays as it is shown" {
  tab = open_tab("/")
  expect tab.is_visible("Where shall we meet?")
  tab.click("Write back")
  tab.click(css(".wording", text: "I can hardly wait to taste Granny's damson jam again."))
  tab.click(css(".wording", text: "I have always longed for Aunt Honoria to teach me bridge."))
  for word in ["wait", "bridge."] { tab.click(word) }
  expect message(tab) == "wait bridge" and tab.is_visible("“Right! We meet at the bridge.”")
  tab.click("Post the letter")
  for words in [
    "We meet at the bridge. I have hidden two buns under the second arch.",
    "will just do a pan or two of jam on Saturday",
    "sent for the cards. There is to be a small card party on Saturday.",
  ] {
    expect tab.has_text(css(".reply"), words)
  }

  expect stages(tab) == [1, 0, 1, 0]
  tab.click("Lamp")
  expect tab.texts(css("mark")).join(" ") == "spread your promises thinly"
}

test "her letter and the desk fit a phone" {
  tab = open_tab("/")
  tab.resize(360, 740)
  expect not tab.overflows_horizontally(css("html"))
  tab.click("Write back")
  write(tab, [(:meet_beast, "meet"), (:station, "station")])
  expect not tab.overflows_horizontally(css("html"))
}

test "clicking about at random breaks nothing" {
  set_time_limit(120s)
  open_desk().run_random_steps(150)
}

test "choosing a week leaves the keyboard in the list, and posting takes it to the next screen" {
  tab = open_desk()
  tab.resize(390, 800)
  tab.focus(css("#week-bull"))
  tab.press("enter")
  expect tab.has_text(css(".reply"), "Farmer Gudge's bull") and tab.is_focused(css("#week-bull"))
  tab.click("Write back")
  write(tab, [(:wait, "wait"), (:bridge, "bridge")])
  tab.hover("Post the letter")
  expect tab.bounding_box(css("#room")).y < 0
  tab.click("Post the letter")
  expect tab.is_visible("Where shall we dig?")
  expect tab.bounding_box(css("#room")).y == 0 and tab.is_focused(css("#screen"))
}
