// Each of the five weeks, played from Monday to the homecoming.
import test_tabs { BrowserTab, css }
import ../rules/drafts { usual_week, winning, written }
import ../rules/letter { Letter }
import ../rules/sentences { Relative }
import ../rules/weeks { Week }
import ./player {
  copy_out, go_home, go_on, open_week, post, post_all, start_over, take_back, write,
}
import ./screen { asker, bests, losses, promises, stages, stars }

with test_tabs

// Posts these letters, and says who had asked a question when each was written.
fn askers(tab: BrowserTab, letters: [Letter]) -> List<Relative?> {
  letters.map(letter => {
    who = asker(tab)
    post_all(tab, [letter])
    who
  })
}

test "in the first week nobody asks anything, and there is no mishap" {
  tab = open_week(:first)
  expect askers(tab, usual_week()) == [none, none, none, none, none]
  go_home(tab)
  expect losses(tab) == [] and stars(tab).size == 3 and bests(tab)[0] == 3
}

test "in the wet week, the same letters lose their meeting place and a star" {
  tab = open_week(:wet)
  expect askers(tab, usual_week()[..2]) == [none, :colonel]
  copy_out(tab, usual_week()[2])
  expect tab.is_visible("meet at the bridge") and losses(tab) == []
  tab.click("Post the letter")
  expect tab.has_text(css(".mishap"), "The bridge is flooded") and tab.is_visible("nowhere to meet")
  tab.click("Write back")
  expect askers(tab, usual_week()[3..4]) == [:cedric]
  copy_out(tab, usual_week()[4])
  expect tab.texts(css(".preview .worry"))
    == ["“We have nowhere to meet, so we shall lose the star for a clean getaway.”"]
  post(tab)
  go_home(tab)
  expect stages(tab) == [2, 4, 4, 2] and promises(tab) == [2, 4, 2, 2]
  expect stars(tab) == ["An undisturbed dig", "The right tool"]
}

test "Granny at the fourth stage is in bed, if she holds only two promises" {
  tab = open_week(:wet)
  post_all(tab, winning(:wet))
  expect stages(tab)[2] == 4 and promises(tab)[2] == 2
  expect tab.has_text(css("article"), "Granny has been in bed since seven.")
  go_home(tab)
  expect bests(tab) == [none, 4, none, none, none]
}

test "with a third promise she waits up at the mill, though not in the first week" {
  (week, is_held_up) = each((Week.wet, true), (Week.first, false))
  tab = open_week(week)
  post_all(tab, usual_week()[..3])
  expect tab.has_text(css(".asked"), "three promises will wait up") == is_held_up
  write(tab, [(:meet_author, "meet"), (:mill, "mill"), (:leave, "leave"), (:dark, "dark")])
  post(tab)
  write(tab, [(:help_hunt, "help him")])
  warning = "“At the mill we shall run into Granny's jam-making. Granny has had so many promises as to wait up for us.”"
  expect tab.texts(css(".preview .worry")) == if is_held_up { [Text(warning)] } else { [] }
  post(tab)
  for words in ["Granny has waited up", "Granny has two aprons ready"] {
    expect tab.has_text(css("article"), words) == is_held_up
  }

  go_home(tab)
  expect stars(tab).size == if is_held_up { 3 } else { 4 }
}

test "taking Wednesday's letter back undoes the flood, and the next takes the new meeting place" {
  tab = open_week(:wet)
  post_all(tab, usual_week()[..3])
  expect losses(tab) == ["The bridge is flooded."]
  take_back(tab)
  expect losses(tab) == [] and tab.is_visible("meet at the bridge")
  write(tab, [(:meet_author, "meet"), (:mill, "mill")])
  tab.click("Post the letter")
  expect losses(tab) == ["The mill is flooded."] and tab.is_visible("nowhere to meet")
  expect asker(tab) == :aunt
}

test "in the bull week, Cedric gets his promise whether or not he is answered" {
  is_answered = each(false, true)
  tab = open_week(:bull)
  post_all(tab, usual_week()[..1])
  expect asker(tab) == :cedric
  write(tab, [(:dig_tables, "dig"), (:cave, "cave")])
  if is_answered { write(tab, [(:falls, "")]) }
  expect tab.texts(css(".answer b")) == if is_answered { ["Answered."] } else { ["Unanswered."] }
  tab.click("Post the letter")
  expect stages(tab) == [3, 2, 1, if is_answered { 1 } else { 2 }] and promises(tab) == [3, 0, 1, 1]
  for words in ["promised to play the North Sea", "land at the station"] {
    expect tab.has_text(css(".reply"), words) == not is_answered
  }

  expect losses(tab) == ["The bull has the cave."] and tab.is_visible("nowhere to dig")
  expect tab.count(css(".map [transform='translate(62 233)'] .bull")) == 1
}

test "in the well week, a message about the hammer is refused whole, and still answers Granny" {
  tab = open_week(:well)
  post_all(tab, usual_week()[..2] + [written([(:pack, "")])])
  expect losses(tab) == ["The hammer is down the well."] and asker(tab) == :granny
  write(tab, [(:bring, "bring"), (:hammer, "hammer"), (:leave, "leave"), (:dawn, "dawn")])
  expect tab.is_visible("She will refuse") and tab.has_text(css(".thought"), "down the well")
  tab.click("Post it anyway")
  expect tab.is_visible("no tool") and tab.is_visible("no hour fixed, so teatime")
  expect tab.count(css(".silence")) == 0 and stages(tab) == [2, 2, 2, 5]
}

test "every week can be played for four stars, which Friday's desk shows" {
  week = Week.all[each(0..5)]
  tab = open_week(week)
  post_all(tab, winning(week)[..4])
  copy_out(tab, winning(week)[4])
  expect stars(tab).size == 4
  post(tab)
  go_home(tab)
  expect stars(tab).size == 4 and bests(tab)[Int(week)] == 4
  start_over(tab, button: "Begin another week")
  expect tab.attribute(css("#week-{week.name}"), "aria-pressed") == "true"
}

fn reload_unchanged(tab: BrowserTab) {
  before = tab.screen()
  tab.reload()
  expect tab.screen() == before
}

test "the worst week has both mishaps and a silence, and a reload on any day changes nothing" {
  tab = open_week(:worst)
  var asked = List<Relative?>(), lost = List<Int>()
  for letter in winning(:worst) {
    reload_unchanged(tab)
    asked.push(asker(tab))
    lost.push(losses(tab).size)
    copy_out(tab, letter)
    tab.click("Post the letter")
    reload_unchanged(tab)
    go_on(tab)
  }

  expect asked == [none, :cedric, none, :colonel, none] and lost == [0, 0, 1, 2, 2]
  expect losses(tab) == ["The bull has the falls.", "The lock is flooded."]
  reload_unchanged(tab)
  go_home(tab)
  expect stages(tab) == [4, 3, 5, 5] and promises(tab) == [2, 2, 5, 6] and stars(tab).size == 4
  expect tab.has_text(
    css("article"),
    "You promised the Colonel to stand guard over the hens and give the Beast the top bunk.",
  )
}
