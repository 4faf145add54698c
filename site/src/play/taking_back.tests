// Taking a letter back puts the draft aside, until posting brings its day round again.
import test_tabs { BrowserTab, css, role, wait }
import ../rules/drafts { usual_week, written }
import ./player {
  choose_week, copy_out, go_home, open_desk, open_week, post, post_all, post_anyway, strike_out,
  take_back, write,
}
import ./screen { bests, cabinet, flagged, has_empty_sheet, losses, message, stages, stars }

with test_tabs

// Wednesday's desk, with LEAVE DAWN put aside for Thursday.
fn back_from_thursday() -> BrowserTab {
  tab = open_desk()
  post_all(tab, usual_week()[..3])
  copy_out(tab, usual_week()[3])
  take_back(tab)
  tab
}

test "a draft is put aside without a question, counts for nothing, and is waiting on its day" {
  tab = back_from_thursday()
  expect tab.count(css("dialog")) == 0 and message(tab) == "pack hammer"
  expect flagged(tab) == [:thursday] and tab.is_visible("no hour fixed, so teatime")
  post(tab)
  expect message(tab) == "leave dawn" and flagged(tab) == [] and tab.count(css(".toast")) == 0
}

// Monday's desk, after a three-star first week has been taken back from its homecoming.
fn back_from_homecoming() -> BrowserTab {
  tab = open_desk()
  post_all(tab, usual_week())
  go_home(tab)
  expect stars(tab).size == 3
  tab.click("Rewrite Friday's letter")
  take_back(tab, letters: 4)
  tab
}

test "a whole week that is taken back outlasts a reload, and earns the same stars again" {
  tab = back_from_homecoming()
  tab.reload()
  expect message(tab) == "wait bridge"
  expect flagged(tab) == [:tuesday, :wednesday, :thursday, :friday]
  expect stages(tab) == [1, 0, 1, 0] and tab.texts(css(".plan .settled")) == ["meet at the bridge"]
  expect cabinet(tab)[1] == "3 of 4 stars" and bests(tab)[0] == 3
  post(tab, letters: 5)
  go_home(tab)
  expect stars(tab).size == 3
}

test "the same letters can be tried in another week" {
  tab = back_from_homecoming()
  choose_week(tab, :wet)
  expect flagged(tab) == [:tuesday, :wednesday, :thursday, :friday]
  tab.click("Write back")
  post(tab, letters: 5)
  go_home(tab)
  expect losses(tab) == ["The bridge is flooded."]
  expect stages(tab) == [2, 4, 4, 2] and stars(tab).size == 2
}

test "mending Thursday's letter wins Friday's a fourth star" {
  tab = open_week(:wet)
  thursday = written([(:meet_author, "meet"), (:mill, "mill"), (:leave, "leave"), (:dark, "dark")])
  post_all(tab, usual_week()[..3] + [thursday, written([(:help_hunt, "help him")])])
  go_home(tab)
  expect stars(tab).size == 3
  tab.click("Rewrite Friday's letter")
  take_back(tab)
  strike_out(tab, [:leave, :dark])
  write(tab, [(:start, "start"), (:dark, "dark")])
  post(tab)
  expect message(tab) == "help him" and stars(tab).size == 4
}

test "a letter that comes back is read as things stand now, and may be refused" {
  tab = open_week(:well)
  post_all(tab, usual_week()[..2] + [written([(:pack, "pack"), (:pick, "pick")])])
  expect losses(tab) == ["The pick is down the well."]
  write(tab, [(:bring, "bring"), (:hammer, "hammer")])
  expect tab.is_visible("She will understand")
  take_back(tab)
  strike_out(tab, [:pack, :pick])
  write(tab, [(:pack, "")])
  post_anyway(tab)
  expect losses(tab) == ["The hammer is down the well."]
  expect message(tab) == "bring hammer" and tab.is_visible("She will refuse")
}

test "an empty sheet isn't put aside, and leaves the other days' letters alone" {
  tab = back_from_thursday()
  strike_out(tab, [:pack, :hammer])
  take_back(tab)
  expect flagged(tab) == [:thursday]
  post(tab)
  expect has_empty_sheet(tab)
  write(tab, [(:take_tricks, "take"), (:rope, "rope")])
  post(tab)
  expect message(tab) == "leave dawn"
}

test "a flag says what it means when the pointer rests on it" {
  tab = back_from_thursday()
  tab.hover(css(".put-aside"))
  wait(1s)
  expect tab.texts(role(:tooltip)) == ["A letter is put aside for Thursday"]
}

test "the row of days fits a small phone with every flag showing" {
  tab = open_desk()
  tab.resize(320, 568)
  row = tab.bounding_box(css("header ol"))
  post_all(tab, usual_week()[..4])
  copy_out(tab, usual_week()[4])
  take_back(tab, letters: 4)
  expect flagged(tab).size == 4 and not tab.overflows_horizontally(css("html"))
  flagged_row = tab.bounding_box(css("header ol"))
  expect (flagged_row.width, flagged_row.height) == (row.width, row.height)
}

test "taking a letter back asks nothing, and the new draft is waiting on its day" {
  tab = open_desk()
  write(tab, [(:wait, "wait"), (:bridge, "bridge")])
  post(tab)
  write(tab, [(:search, "search")])
  take_back(tab)
  expect tab.count(css("dialog")) == 0 and message(tab) == "wait bridge"
  post(tab)
  expect message(tab) == "search"
}
