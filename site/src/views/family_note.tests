import test_tabs { css }
import ../play/player { open_week, post_all, write }
import ../play/screen { asker, stages }
import ../rules/drafts { usual_week, written }
import ../rules/sentences { Sentence }
import ../story/family_notes { reaction_to_silence, silent_promise }

with test_tabs

const cedrics_question = "Fate has robbed me of my North Sea (mumps). It is a lying-down part, with some heaving. Dare I hope that you will play it?"

test "there are eight different questions, each with its own promise and reaction" {
  expect Set.of(Question.all.map(it => Text(asking(it)))).size == 8
  expect Set.of(Question.all.map(it => Text(silent_promise(it)))).size == 8
  for question in Question.all {
    expect asking(question).ends_with("?")
    expect reaction_to_silence(question).lower_ascii().contains(question.asker.title.lower_ascii())
  }
}

test "the desk says whether the draft answers the question, and its forecast counts the silence" {
  tab = open_week(:bull)
  expect asker(tab) is none
  post_all(tab, usual_week()[..1])
  expect tab.texts(css(".hand")) == ["{cedrics_question} — Cedric"]
  write(tab, [(:dig_tables, "dig"), (:cave, "cave")])
  expect tab.texts(css(".answer"))
    == ["Unanswered. Without a sentence for Cedric, you promise to play the North Sea."]
  expect stages(tab) == [3, 2, 1, 2]
  write(tab, [(:falls, "")])
  expect tab.texts(css(".answer"))
    == ["Answered. With a sentence for Cedric, you don't promise to play the North Sea."]
  expect stages(tab) == [3, 2, 1, 1]
  tab.click("Read her letter again")
  expect tab.texts(css(".reply .hand")) == ["{cedrics_question} — Cedric"]
  expect stages(tab) == [1, 2, 1, 0]
}

test "her next reply, and no later one, tells of a silent promise and of both stages" {
  tab = open_week(:bull)
  post_all(tab, usual_week()[..1])
  write(tab, [(:dig_tables, "dig"), (:cave, "cave")])
  tab.click("Post the letter")
  expect tab.texts(css(".silence.cedric :is(q, p)")) == [
    Text(cedrics_question),
    "You didn't answer, so you have promised to play the North Sea. Cedric says that you were plainly too moved to speak, and is dyeing a sheet. His Viking pageant will go on this Saturday. His Vikings are now to land at the station, there being no sea.",
  ]
  expect asker(tab) is none
  tab.click("Write back")
  write(tab, [(:pick, "")])
  tab.click("Post it anyway")
  expect tab.count(css(".silence")) == 0
}

test "a scheme that silence takes from the fourth stage only has the fifth to tell of" {
  tab = open_week(:worst)
  letters: List<List<Sentence>> = [
    [:meet_beast, :lock, :wait, :mill],
    [:quarry, :mine, :search, :bridge],
    [:pack, :spade, :bring, :hammer],
  ]
  post_all(tab, letters.map(letter => written(letter.map(it => (it, "")))))
  expect asker(tab) == :aunt
  write(tab, [(:tea, "")])
  tab.click("Post it anyway")
  expect stages(tab) == [5, 5, 4, 4]
  expect tab.texts(css(".silence p"))[0].ends_with(
    "The parrot does. Her championship is now an International Congress. The finals will be in the quarry."
  )
}
