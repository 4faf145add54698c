// In the harder weeks the family asks questions, takes silence for yes, and holds you to your
// promises.
import test_tabs { css }
import ../rules/drafts { usual_week, winning, written }
import ../rules/sentences { Sentence }
import ../rules/weeks { Week }
import ./player { go_home, open_week, post, post_all, write }
import ./screen { asker, bests, losses, promises, stages, stars }

with test_tabs

const cedrics_question = "Fate has robbed me of my North Sea (mumps). It is a lying-down part, with some heaving. Dare I hope that you will play it?"

test "the desk says whether the draft answers the question, and its forecast counts the silence" {
  tab = open_week(:bull)
  expect asker(tab) is none
  post_all(tab, usual_week()[..1])
  expect tab.texts(css(".hand")) == ["{cedrics_question} — Cedric"]
  write(tab, [(:dig_tables, "dig"), (:cave, "cave")])
  expect tab.texts(css(".answer"))
    == ["Unanswered. Without a sentence for Cedric, you promise to play the North Sea."]
  expect stages(tab) == [3, 2, 1, 2]
  write(tab, [(:falls, "")])
  expect tab.texts(css(".answer"))
    == ["Answered. With a sentence for Cedric, you don't promise to play the North Sea."]
  expect stages(tab) == [3, 2, 1, 1]
  tab.click("Read her letter again")
  expect tab.texts(css(".reply .hand")) == ["{cedrics_question} — Cedric"]
  expect stages(tab) == [1, 2, 1, 0]
}

test "her next reply, and no later one, tells of a silent promise and of both stages" {
  tab = open_week(:bull)
  post_all(tab, usual_week()[..1])
  write(tab, [(:dig_tables, "dig"), (:cave, "cave")])
  tab.click("Post the letter")
  expect tab.texts(css(".silence.cedric :is(q, p)")) == [
    Text(cedrics_question),
    "You didn't answer, so you have promised to play the North Sea. Cedric says that you were plainly too moved to speak, and is dyeing a sheet. His Viking pageant will go on this Saturday. His Vikings are now to land at the station, there being no sea.",
  ]
  expect asker(tab) is none
  tab.click("Write back")
  write(tab, [(:pick, "")])
  tab.click("Post it anyway")
  expect tab.count(css(".silence")) == 0
}

test "a scheme that silence takes from the fourth stage only has the fifth to tell of" {
  tab = open_week(:worst)
  letters: List<List<Sentence>> = [
    [:meet_beast, :lock, :wait, :mill],
    [:quarry, :mine, :search, :bridge],
    [:pack, :spade, :bring, :hammer],
  ]
  post_all(tab, letters.map(letter => written(letter.map(it => (it, "")))))
  expect asker(tab) == :aunt
  write(tab, [(:tea, "")])
  tab.click("Post it anyway")
  expect stages(tab) == [5, 5, 4, 4]
  expect tab.texts(css(".silence p"))[0].ends_with(
    "The parrot does. Her championship is now an International Congress. The finals will be in the quarry."
  )
}

test "in the bull week, Cedric gets his promise whether or not he is answered" {
  is_answered = each(false, true)
  tab = open_week(:bull)
  post_all(tab, usual_week()[..1])
  expect asker(tab) == :cedric
  write(tab, [(:dig_tables, "dig"), (:cave, "cave")])
  if is_answered { write(tab, [(:falls, "")]) }
  expect tab.texts(css(".answer b")) == if is_answered { ["Answered."] } else { ["Unanswered."] }
  tab.click("Post the letter")
  expect stages(tab) == [3, 2, 1, if is_answered { 1 } else { 2 }] and promises(tab) == [3, 0, 1, 1]
  for words in ["promised to play the North Sea", "land at the station"] {
    expect tab.has_text(css(".reply"), words) == not is_answered
  }

  expect losses(tab) == ["The bull has the cave."] and tab.is_visible("nowhere to dig")
  expect tab.count(css(".map [transform='translate(62 233)'] .bull")) == 1
}

test "Granny at the fourth stage is in bed, if she holds only two promises" {
  tab = open_week(:wet)
  post_all(tab, winning(:wet))
  expect stages(tab)[2] == 4 and promises(tab)[2] == 2
  expect tab.has_text(css("article"), "Granny has been in bed since seven.")
  go_home(tab)
  expect bests(tab) == [none, 4, none, none, none]
}

test "with a third promise she waits up at the mill, though not in the first week" {
  (week, is_held_up) = each((Week.wet, true), (Week.first, false))
  tab = open_week(week)
  post_all(tab, usual_week()[..3])
  expect tab.has_text(css(".winnies-question"), "three promises will wait up") == is_held_up
  write(tab, [(:meet_author, "meet"), (:mill, "mill"), (:leave, "leave"), (:dark, "dark")])
  post(tab)
  write(tab, [(:help_hunt, "help him")])
  warning = "“At the mill we shall run into Granny's jam-making. Granny has had so many promises as to wait up for us.”"
  expect tab.texts(css(".preview .worry")) == if is_held_up { [Text(warning)] } else { [] }
  post(tab)
  for words in ["Granny has waited up", "Granny has two aprons ready"] {
    expect tab.has_text(css("article"), words) == is_held_up
  }

  go_home(tab)
  expect stars(tab).size == if is_held_up { 3 } else { 4 }
}
