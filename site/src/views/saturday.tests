import test_tabs { BrowserTab, css }
import ../play/player { copy_out, go_home, open_desk, post, post_all, post_anyway, start_over }
import ../play/screen { cabinet, stars }
import ../rules/drafts { perfect_week, usual_week, written }
import ../rules/letter { Letter }
import ../rules/sentences { Sentence }

with test_tabs

test "a well-planned week ends with the Colonel's hunt digging up fluorite" {
  tab = open_desk()
  post_all(tab, perfect_week(:quarry))
  expect tab.texts(css(".plan li")) == [
    "meet at the station",
    "dig at the quarry",
    "bring the hammer",
    "start at teatime",
    "join the Colonel",
  ]
  expect tab.attribute(css(".route polyline"), "points") == "300,300 164,350 367,62"
  expect tab.is_visible("The station, at teatime")
    and tab.has_text(css("article"), "Cedric is resting")
  expect tab.count(css(".outdoors .coat")) == 0
  tab.click("On to the dig")
  expect tab.has_text(css("article"), "A pit trap!") and tab.count(css(".digger .colonel")) == 13
  tab.click("Carry it home")
  expect tab.is_visible("You found a whole barrowload of fluorite: 4 of 4 stars")
  expect tab.count(css(".picture .crystal")) == 9
  start_over(tab, button: "Begin another week")
  expect tab.is_visible("Where shall we meet?") and tab.is_visible("nowhere to dig")
}

test "with Friday's marks rubbed out, the same hunt ruins the dig" {
  tab = open_desk()
  post_all(tab, perfect_week(:quarry))
  go_home(tab)
  for step in ["Rewrite Friday's letter", "help"] { tab.click(step) }
  post_anyway(tab)
  tab.click("On to the dig")
  expect tab.has_text(css("article"), "You are sat on by a pug.")
  tab.click("Carry it home")
  expect tab.is_visible("You found a pocketful of fluorite: 2 of 4 stars")
  expect stars(tab) == ["A clean getaway", "The right tool"]
}

test "a week in which nothing glows ends in gravel" {
  tab = open_desk()
  post_all(tab, [Sentence.bridge, :cave, :spade, :dark, :avoid].map(it => written([(it, "")])))
  go_home(tab)
  expect tab.is_visible("You found some gravel: 0 of 4 stars")
}

// Which of these things the picture has, once for each that is drawn.
fn pictured(tab: BrowserTab) -> List<Text> {
  things = [
    ("sun", css(".picture .sun")),
    ("egg", css(".picture .egg")),
    ("teapot", css(".picture .teapot")),
    ("night sky", css(".picture .night-sky")),
    ("specimen", css(".picture .specimen")),
    ("gravel", css(".picture .gravel")),
  ]
  things.flat_map(((name, target)) => List.filled(tab.count(target), Text(name)))
}

test "the homecoming has a night sky and the find, where breakfast has the sun and the eggs" {
  (tuesday, find) = each((usual_week()[1], "specimen"), (written([(:quarry, "quarry")]), "gravel"))
  var letters = usual_week()
  letters[1] = tuesday
  tab = open_desk()
  post_all(tab, letters[..4])
  copy_out(tab, letters[4])
  tab.click("Post the letter")
  expect pictured(tab) == ["sun", "egg", "egg", "egg", "egg", "teapot"]
  tab.click("Set out")
  go_home(tab)
  expect pictured(tab) == ["night sky", find]
}

test "the collectors are drawn as a hedge only where there is someone to avoid" {
  tab = open_desk()
  post_all(tab, perfect_week(:cave)[..4] + [written([(:avoid, "avoid her")])])
  expect tab.count(css(".collectors.hiding")) == 0
  tab.click("On to the dig")
  expect tab.count(css(".collectors.hiding")) == 1 and tab.count(css(".outdoors .coat.aunt")) == 1
}

// Friday's letter, the warnings under it, words from the first two scenes, and the stars earned.
data Ending { friday: Letter, warnings: List<Text>, meeting: Text, dig: Text, earned: List<Text> }

const interrupted = "“At the quarry we shall be interrupted by the Colonel's Beast hunt.”"

test "what she warns of before Friday's letter is posted is what goes wrong on Saturday" {
  ending = each(
    Ending {
      friday: written([(:duck, "duck"), (:help_hunt, "him")]),
      warnings: [],
      meeting: "You are clean away.",
      dig: "The Colonel takes cover behind your hedge",
      earned: ["A clean getaway", "An undisturbed dig", "The right tool"],
    },
    Ending {
      friday: written([(:come, "come"), (:dark, "dark")]),
      warnings: ["“At the station we shall run into Cedric's pageant.”", interrupted],
      meeting: "You are pillaged twice",
      dig: "You are sat on by a pug.",
      earned: ["The right tool"],
    },
    Ending {
      friday: written([(:bring, "bring"), (:spade, "spade"), (:hide, ""), (:help_stir, "")]),
      warnings: [interrupted, "“A spade is no use at the quarry, where we need a hammer.”"],
      meeting: "You are clean away.",
      dig: "What you have is a spade.",
      earned: ["A clean getaway"],
    },
    Ending {
      friday: written([(:start, "start"), (:lunch, "lunch"), (:help_hunt, "help him")]),
      warnings: [
        "“At the station we shall run into Cedric's pageant.”",
        "“The Colonel won't be at the dig when we are, so there is no crowd to join.”",
      ],
      meeting: "Two hours of good digging are gone.",
      dig: "He has stopped for lunch",
      earned: ["An undisturbed dig", "The right tool"],
    },
  )
  tab = open_desk()
  post_all(tab, perfect_week(:quarry)[..4])
  copy_out(tab, ending.friday)
  expect tab.texts(css(".preview .worry")) == ending.warnings
  post(tab)
  expect tab.has_text(css("article"), ending.meeting)
  tab.click("On to the dig")
  expect tab.has_text(css("article"), ending.dig)
  tab.click("Carry it home")
  expect stars(tab) == ending.earned
  expect cabinet(tab)[1] == "{ending.earned.size} of 4 stars"
}
