import test_tabs { BrowserTab, css, open_tab }
import ../play/player { open_desk, open_week, post_anyway, write }
import ../play/screen { promises }

with test_tabs

fn radii(tab: BrowserTab) -> List<Text> {
  Relative.all.map(relative => tab.attribute(css(".scheme.{relative.name}"), "r") else "")
}

test "the map and the plan forecast the draft, and posting it brings about just that" {
  tab = open_desk()
  expect radii(tab) == ["0", "0", "0", "0"]
  write(tab, [(:wait, "wait"), (:mill, "mill"), (:bridge, "")])
  expect tab.texts(css(".worry")) == ["“At the mill we shall run into Granny's jam-making.”"]
  for is_posted in [false, true] {
    if is_posted { tab.click("Post the letter") }
    expect radii(tab) == ["52", "0", "102", "0"]
    expect Relative.all.map(relative => tab.count(css(".{relative.name} .reached"))) == [1, 0, 2, 0]
    expect tab.count(css(".flag")) == 1 and tab.count(css(".flag.granny")) == 1
    expect tab.attribute(css(".route polyline"), "points") == "300,300 350,436"
    expect tab.attribute(css(".map"), "aria-label")
      == "A map of the valley. Granny's jam-making covers the mill."
    expect tab.texts(css(".plan li")) == [
      "meet at the mill",
      "nowhere to dig",
      "no tool",
      "no hour fixed, so teatime",
      "no disguise",
    ]
  }
}

test "beside her letter, a draft that hasn't been posted counts for nothing" {
  tab = open_desk()
  write(tab, [(:wait, "wait"), (:mill, "mill")])
  tab.click("Read her letter again")
  expect radii(tab) == ["0", "0", "0", "0"] and tab.is_visible("nowhere to meet")
}

test "each scheme is listed with its hour off, and drawn around its owner" {
  tab = open_desk()
  expect tab.texts(css(".schemes b")) == ["card party", "Beast hunt", "jam-making", "pageant"]
  expect tab.texts(css(".schemes small"))
    == ["off at dawn", "off at lunchtime", "off after dark", "off at teatime"]
  expect tab.attribute(css(".scheme.colonel"), "cx") == "430"
  expect tab.attribute(css(".scheme.colonel"), "cy") == "170"
}

test "a harder week's desk counts each relative's promises, and says who won't rest" {
  tab = open_week(:bull)
  write(tab, [(:meet_beast, ""), (:lock, ""), (:wait, "")])
  expect tab.texts(css(".promises li"))
    == ["Aunt Honoria 0", "The Colonel 2", "Granny 1", "Cedric 0"]
  expect tab.count(css(".waiting-up")) == 0
  post_anyway(tab)
  write(tab, [(:quarry, "")])
  expect promises(tab) == [1, 3, 1, 0]
  expect tab.texts(css(".schemes small"))
    == ["off at dawn", "won't rest", "off after dark", "off at teatime"]
  expect promises(open_tab("/", browser: "newcomer")) == []
}
