// Letters that are put aside when an earlier one is taken back, played on the page.
import test_tabs { BrowserTab, css, role, wait }
import ./play/player {
  choose_week, copy_out, go_home, open_desk, open_week, post, post_all, post_anyway, start_over,
  strike_out, take_back, write,
}
import ./play/screen {
  bests, cabinet, flagged, has_empty_sheet, losses, message, missing, stages, stars, warned,
}
import ./rules/drafts { usual_week, written }

with test_tabs

// Wednesday's desk, with LEAVE DAWN put aside for Thursday.
fn back_from_thursday() -> BrowserTab {
  tab = open_desk()
  post_all(tab, usual_week()[..3])
  copy_out(tab, usual_week()[3])
  take_back(tab)
  tab
}

test "a draft is put aside without a question, counts for nothing, and is waiting on its day" {
  tab = back_from_thursday()
  expect tab.count(css("dialog")) == 0 and message(tab) == "pack hammer"
  expect flagged(tab) == [:thursday] and tab.is_visible("no hour fixed, so teatime")
  post(tab)
  expect message(tab) == "leave dawn" and flagged(tab) == [] and tab.count(css(".toast")) == 0
}

// Monday's desk, after a three-star first week has been taken back from its homecoming.
fn back_from_homecoming() -> BrowserTab {
  tab = open_desk()
  post_all(tab, usual_week())
  go_home(tab)
  expect stars(tab).size == 3
  tab.click("Rewrite Friday's letter")
  take_back(tab, letters: 4)
  tab
}

test "a whole week that is taken back outlasts a reload, and earns the same stars again" {
  tab = back_from_homecoming()
  tab.reload()
  expect message(tab) == "wait bridge"
  expect flagged(tab) == [:tuesday, :wednesday, :thursday, :friday]
  expect stages(tab) == [1, 0, 1, 0] and tab.texts(css(".plan .settled")) == ["meet at the bridge"]
  expect cabinet(tab)[1] == "3 of 4 stars" and bests(tab)[0] == 3
  post(tab, letters: 5)
  go_home(tab)
  expect stars(tab).size == 3
}

test "the same letters can be tried in another week" {
  tab = back_from_homecoming()
  choose_week(tab, :wet)
  expect flagged(tab) == [:tuesday, :wednesday, :thursday, :friday]
  tab.click("Write back")
  post(tab, letters: 5)
  go_home(tab)
  expect losses(tab) == ["The bridge is flooded."]
  expect stages(tab) == [2, 4, 4, 2] and stars(tab).size == 2
}

test "mending Thursday's letter wins Friday's a fourth star" {
  tab = open_week(:wet)
  thursday = written([(:meet_author, "meet"), (:mill, "mill"), (:leave, "leave"), (:dark, "dark")])
  post_all(tab, usual_week()[..3] + [thursday, written([(:help_hunt, "help him")])])
  go_home(tab)
  expect stars(tab).size == 3
  tab.click("Rewrite Friday's letter")
  take_back(tab)
  strike_out(tab, [:leave, :dark])
  write(tab, [(:start, "start"), (:dark, "dark")])
  post(tab)
  expect message(tab) == "help him" and stars(tab).size == 4
}

test "a letter that comes back is read as things stand now, and may be refused" {
  tab = open_week(:well)
  post_all(tab, usual_week()[..2] + [written([(:pack, "pack"), (:pick, "pick")])])
  expect losses(tab) == ["The pick is down the well."]
  write(tab, [(:bring, "bring"), (:hammer, "hammer")])
  expect tab.is_visible("She will understand")
  take_back(tab)
  strike_out(tab, [:pack, :pick])
  write(tab, [(:pack, "")])
  post_anyway(tab)
  expect losses(tab) == ["The hammer is down the well."]
  expect message(tab) == "bring hammer" and tab.is_visible("She will refuse")
}

test "an empty sheet isn't put aside, and leaves the other days' letters alone" {
  tab = back_from_thursday()
  strike_out(tab, [:pack, :hammer])
  take_back(tab)
  expect flagged(tab) == [:thursday]
  post(tab)
  expect has_empty_sheet(tab)
  write(tab, [(:take_tricks, "take"), (:rope, "rope")])
  post(tab)
  expect message(tab) == "leave dawn"
}

test "starting over is offered for a letter that is put aside, says that it burns it, and does" {
  tab = open_desk()
  post_all(tab, usual_week()[..1])
  copy_out(tab, usual_week()[1])
  tab.click("Start over")
  expect tab.has_text(css("dialog"), "This week's letters will be burned, and")
  tab.click("Cancel")
  take_back(tab)
  tab.click("Start over")
  expect tab.has_text(css("dialog"), "will be burned along with all that you have put aside, and")
  tab.click("Cancel")
  expect flagged(tab) == [:tuesday]
  start_over(tab)
  tab.click("Write back")
  expect has_empty_sheet(tab) and flagged(tab) == [] and not tab.is_visible("Start over")
  write(tab, [(:wait, "wait"), (:mill, "mill")])
  post(tab)
  expect has_empty_sheet(tab)
}

test "a flag says what it means when the pointer rests on it" {
  tab = back_from_thursday()
  tab.hover(css(".put-aside"))
  wait(1s)
  expect tab.texts(role(:tooltip)) == ["A letter is put aside for Thursday"]
}

test "the row of days fits a small phone with every flag showing" {
  tab = open_desk()
  tab.resize(320, 568)
  row = tab.bounding_box(css("header ol"))
  post_all(tab, usual_week()[..4])
  copy_out(tab, usual_week()[4])
  take_back(tab, letters: 4)
  expect flagged(tab).size == 4 and not tab.overflows_horizontally(css("html"))
  flagged_row = tab.bounding_box(css("header ol"))
  expect (flagged_row.width, flagged_row.height) == (row.width, row.height)
}

test "a sentence that an earlier letter has used doesn't come back, and the player is told" {
  tab = open_desk()
  post_all(tab, usual_week()[..3])
  write(tab, [(:meet_author, "meet"), (:mill, "mill"), (:start, "start"), (:dark, "dark")])
  take_back(tab, letters: 2)
  write(tab, [(:meet_author, "meet"), (:mill, "mill")])
  post(tab)
  expect missing(tab) == []
  post(tab)
  expect tab.texts(css(".shortfall p")) == [
    "Thursday's letter has come back short. No sentence is used twice, and you have already posted:",
  ]
  tab.reload()
  expect message(tab) == "start dark" and tab.count(role(:alert)) == 0
  expect missing(tab) == [:meet_author, :mill]
}

// Wednesday's desk in the wet week, with MEET MILL START DARK put aside for Thursday.
fn back_from_wet_thursday() -> BrowserTab {
  tab = open_week(:wet)
  post_all(tab, usual_week()[..3])
  write(tab, [(:meet_author, "meet"), (:mill, "mill"), (:start, "start"), (:dark, "dark")])
  take_back(tab)
  tab
}

test "the desk warns of each sentence that a later letter would lose, until it is struck out" {
  tab = back_from_wet_thursday()
  expect warned(tab) == []
  write(tab, [(:meet_author, ""), (:mill, "")])
  expect warned(tab) == [(:thursday, [:meet_author, :mill])]
  strike_out(tab, [:mill])
  expect warned(tab) == [(:thursday, [:meet_author])]
  strike_out(tab, [:meet_author])
  expect warned(tab) == []
  post(tab)
  expect message(tab) == "meet mill start dark" and missing(tab) == []
}

test "the desk names what a letter came back without, however long her reply took to read" {
  tab = back_from_wet_thursday()
  write(tab, [(:meet_author, ""), (:mill, "")])
  tab.click("Post the letter")
  wait(1m)
  tab.click("Write back")
  expect message(tab) == "start dark" and missing(tab) == [:meet_author, :mill]
  for step in ["howl", "howl", "Read her letter again", "Write back"] { tab.click(step) }
  expect missing(tab) == [:meet_author, :mill]
  match each(0..3) {
    0 => post(tab)
    1 => take_back(tab)
    else => {
      start_over(tab)
      tab.click("Write back")
    }
  }

  expect tab.is_visible(css(".sheet")) and missing(tab) == []
}

test "a letter two days ahead is warned of, and its own desk names what it lost" {
  tab = open_desk()
  post_all(tab, usual_week()[..2])
  write(tab, [(:meet_beast, "meet"), (:mill, "mill")])
  take_back(tab, letters: 2)
  write(tab, [(:meet_beast, ""), (:mill, "")])
  expect warned(tab) == [(:wednesday, [:meet_beast, :mill])]
  post(tab)
  expect message(tab) == "dig quarry" and warned(tab) == [] and missing(tab) == []
  post(tab)
  expect has_empty_sheet(tab) and missing(tab) == [:meet_beast, :mill]
}

test "two later letters are warned of in the order of their days, and each names its own loss" {
  tab = open_desk()
  post_all(tab, [usual_week()[0], written([(:meet_beast, "meet"), (:mill, "mill")])])
  write(tab, [(:meet_author, "meet"), (:station, "station")])
  take_back(tab, letters: 2)
  write(tab, [(:station, ""), (:mill, "")])
  expect warned(tab) == [(:tuesday, [:mill]), (:wednesday, [:station])]
  expect tab.texts(css(".at-stake b"))
    == ["Tuesday's letter will lose:", "Wednesday's letter will lose:"]
  post(tab)
  expect message(tab) == "meet" and missing(tab) == [:mill]
  post_anyway(tab)
  expect message(tab) == "meet" and missing(tab) == [:station]
}

test "taking the earlier letter back puts a lost sentence on offer again, and not in its letter" {
  tab = back_from_wet_thursday()
  write(tab, [(:meet_author, ""), (:mill, "")])
  post(tab)
  take_back(tab)
  expect warned(tab) == []
  strike_out(tab, [:meet_author, :mill])
  post(tab)
  expect message(tab) == "start dark" and missing(tab) == []
  tab.click(css(".offers summary"))
  for offer in [css("details #offer-meet_author"), css("details #offer-mill")] {
    expect tab.is_visible(offer) and tab.is_enabled(offer)
    expect tab.attribute(offer, "aria-pressed") == "false"
  }
}
