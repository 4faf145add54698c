// A letter that is put aside loses any sentence that an earlier one posts. The desk warns of that
// beforehand, and names the sentences afterwards.
import test_tabs { BrowserTab, css, role, wait }
import ../rules/drafts { usual_week, written }
import ./player {
  open_desk, open_week, post, post_all, post_anyway, start_over, strike_out, take_back, write,
}
import ./screen { has_empty_sheet, message, missing, warned }

with test_tabs

test "a sentence that an earlier letter has used doesn't come back, and the player is told" {
  tab = open_desk()
  post_all(tab, usual_week()[..3])
  write(tab, [(:meet_author, "meet"), (:mill, "mill"), (:start, "start"), (:dark, "dark")])
  take_back(tab, letters: 2)
  write(tab, [(:meet_author, "meet"), (:mill, "mill")])
  post(tab)
  expect missing(tab) == []
  post(tab)
  expect tab.texts(css(".missing p")) == [
    "Thursday's letter has come back short. No sentence is used twice, and you have already posted:",
  ]
  tab.reload()
  expect message(tab) == "start dark" and tab.count(role(:alert)) == 0
  expect missing(tab) == [:meet_author, :mill]
}

// Wednesday's desk in the wet week, with MEET MILL START DARK put aside for Thursday.
fn back_from_wet_thursday() -> BrowserTab {
  tab = open_week(:wet)
  post_all(tab, usual_week()[..3])
  write(tab, [(:meet_author, "meet"), (:mill, "mill"), (:start, "start"), (:dark, "dark")])
  take_back(tab)
  tab
}

test "the desk warns of each sentence that a later letter would lose, until it is struck out" {
  tab = back_from_wet_thursday()
  expect warned(tab) == []
  write(tab, [(:meet_author, ""), (:mill, "")])
  expect warned(tab) == [(:thursday, [:meet_author, :mill])]
  strike_out(tab, [:mill])
  expect warned(tab) == [(:thursday, [:meet_author])]
  strike_out(tab, [:meet_author])
  expect warned(tab) == []
  post(tab)
  expect message(tab) == "meet mill start dark" and missing(tab) == []
}

test "the desk names what a letter came back without, however long her reply took to read" {
  tab = back_from_wet_thursday()
  write(tab, [(:meet_author, ""), (:mill, "")])
  tab.click("Post the letter")
  wait(1m)
  tab.click("Write back")
  expect message(tab) == "start dark" and missing(tab) == [:meet_author, :mill]
  for step in ["howl", "howl", "Read her letter again", "Write back"] { tab.click(step) }
  expect missing(tab) == [:meet_author, :mill]
  match each(0..3) {
    0 => post(tab)
    1 => take_back(tab)
    else => {
      start_over(tab)
      tab.click("Write back")
    }
  }

  expect tab.is_visible(css(".sheet")) and missing(tab) == []
}

test "a letter two days ahead is warned of, and its own desk names what it lost" {
  tab = open_desk()
  post_all(tab, usual_week()[..2])
  write(tab, [(:meet_beast, "meet"), (:mill, "mill")])
  take_back(tab, letters: 2)
  write(tab, [(:meet_beast, ""), (:mill, "")])
  expect warned(tab) == [(:wednesday, [:meet_beast, :mill])]
  post(tab)
  expect message(tab) == "dig quarry" and warned(tab) == [] and missing(tab) == []
  post(tab)
  expect has_empty_sheet(tab) and missing(tab) == [:meet_beast, :mill]
}

test "two later letters are warned of in the order of their days, and each names its own loss" {
  tab = open_desk()
  post_all(tab, [usual_week()[0], written([(:meet_beast, "meet"), (:mill, "mill")])])
  write(tab, [(:meet_author, "meet"), (:station, "station")])
  take_back(tab, letters: 2)
  write(tab, [(:station, ""), (:mill, "")])
  expect warned(tab) == [(:tuesday, [:mill]), (:wednesday, [:station])]
  expect tab.texts(css(".at-stake b"))
    == ["Tuesday's letter will lose:", "Wednesday's letter will lose:"]
  post(tab)
  expect message(tab) == "meet" and missing(tab) == [:mill]
  post_anyway(tab)
  expect message(tab) == "meet" and missing(tab) == [:station]
}

test "taking the earlier letter back puts a lost sentence on offer again, and not in its letter" {
  tab = back_from_wet_thursday()
  write(tab, [(:meet_author, ""), (:mill, "")])
  post(tab)
  take_back(tab)
  expect warned(tab) == []
  strike_out(tab, [:meet_author, :mill])
  post(tab)
  expect message(tab) == "start dark" and missing(tab) == []
  tab.click(css(".offers summary"))
  for offer in [css("details #offer-meet_author"), css("details #offer-mill")] {
    expect tab.is_visible(offer) and tab.is_enabled(offer)
    expect tab.attribute(offer, "aria-pressed") == "false"
  }
}
