// Each of the five weeks, played from Monday to the homecoming.
import test_tabs { BrowserTab, css }
import ../rules/drafts { usual_week, winning }
import ../rules/letter { Letter }
import ../rules/sentences { Relative }
import ../rules/weeks { Week }
import ./player { copy_out, go_home, go_on, open_week, post, post_all, start_over }
import ./screen { asker, bests, losses, promises, stages, stars }

with test_tabs

// Posts these letters, and says who had asked a question when each was written.
fn askers(tab: BrowserTab, letters: [Letter]) -> List<Relative?> {
  letters.map(letter => {
    who = asker(tab)
    post_all(tab, [letter])
    who
  })
}

test "in the first week nobody asks anything, and there is no mishap" {
  tab = open_week(:first)
  expect askers(tab, usual_week()) == [none, none, none, none, none]
  go_home(tab)
  expect losses(tab) == [] and stars(tab).size == 3 and bests(tab)[0] == 3
}

test "in the wet week, the same letters lose their meeting place and a star" {
  tab = open_week(:wet)
  expect askers(tab, usual_week()[..2]) == [none, :colonel]
  copy_out(tab, usual_week()[2])
  expect tab.is_visible("meet at the bridge") and losses(tab) == []
  tab.click("Post the letter")
  expect tab.has_text(css(".mishap"), "The bridge is flooded") and tab.is_visible("nowhere to meet")
  tab.click("Write back")
  expect askers(tab, usual_week()[3..4]) == [:cedric]
  copy_out(tab, usual_week()[4])
  expect tab.texts(css(".preview .worry"))
    == ["“We have nowhere to meet, so we shall lose the star for a clean getaway.”"]
  post(tab)
  go_home(tab)
  expect stages(tab) == [2, 4, 4, 2] and promises(tab) == [2, 4, 2, 2]
  expect stars(tab) == ["An undisturbed dig", "The right tool"]
}

test "every week can be played for four stars, which Friday's desk shows" {
  week = Week.all[each(0..5)]
  tab = open_week(week)
  post_all(tab, winning(week)[..4])
  copy_out(tab, winning(week)[4])
  expect stars(tab).size == 4
  post(tab)
  go_home(tab)
  expect stars(tab).size == 4 and bests(tab)[Int(week)] == 4
  start_over(tab, button: "Begin another week")
  expect tab.attribute(css("#week-{week.name}"), "aria-pressed") == "true"
}

fn reload_unchanged(tab: BrowserTab) {
  before = tab.screen()
  tab.reload()
  expect tab.screen() == before
}

test "the worst week has both mishaps and a silence, and a reload on any day changes nothing" {
  tab = open_week(:worst)
  var who_asked = List<Relative?>(), lost = List<Int>()
  for letter in winning(:worst) {
    reload_unchanged(tab)
    who_asked.push(asker(tab))
    lost.push(losses(tab).size)
    copy_out(tab, letter)
    tab.click("Post the letter")
    reload_unchanged(tab)
    go_on(tab)
  }

  expect who_asked == [none, :cedric, none, :colonel, none] and lost == [0, 0, 1, 2, 2]
  expect losses(tab) == ["The bull has the falls.", "The lock is flooded."]
  reload_unchanged(tab)
  go_home(tab)
  expect stages(tab) == [4, 3, 5, 5] and promises(tab) == [2, 2, 5, 6] and stars(tab).size == 4
  expect tab.has_text(
    css("article"),
    "You promised the Colonel to stand guard over the hens and give the Beast the top bunk.",
  )
}
