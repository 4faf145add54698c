import test_tabs { BrowserTab, css }
import ../play/player { copy_out, go_home, open_desk, post, post_all, post_anyway, start_over }
import ../play/screen { bests, cabinet, flagged, has_empty_sheet, stars, today }
import ../rules/drafts { perfect_week, usual_week, written }
import ../rules/letter { Letter }
import ../rules/sentences { Sentence }

with test_tabs

test "a well-planned week ends with the Colonel's hunt digging up fluorite" {
  tab = open_desk()
  post_all(tab, perfect_week(:quarry))
  expect tab.texts(css(".plan li")) == [
    "meet at the station",
    "dig at the quarry",
    "bring the hammer",
    "start at teatime",
    "join the Colonel",
  ]
  expect tab.attribute(css(".route polyline"), "points") == "300,300 164,350 367,62"
  expect tab.is_visible("The station, at teatime")
    and tab.has_text(css("article"), "Cedric is resting")
  expect tab.count(css(".outdoors .coat")) == 0
  tab.click("On to the dig")
  expect tab.has_text(css("article"), "A pit trap!") and tab.count(css(".digger .colonel")) == 13
  tab.click("Carry it home")
  expect tab.is_visible("You found a whole barrowload of fluorite: 4 of 4 stars")
  expect tab.count(css(".picture .crystal")) == 9
  start_over(tab, button: "Begin another week")
  expect tab.is_visible("Where shall we meet?") and tab.is_visible("nowhere to dig")
}

test "with Friday's marks rubbed out, the same hunt ruins the dig" {
  tab = open_desk()
  post_all(tab, perfect_week(:quarry))
  go_home(tab)
  for step in ["Rewrite Friday's letter", "help"] { tab.click(step) }
  post_anyway(tab)
  tab.click("On to the dig")
  expect tab.has_text(css("article"), "You are sat on by a pug.")
  tab.click("Carry it home")
  expect tab.is_visible("You found a pocketful of fluorite: 2 of 4 stars")
  expect stars(tab) == ["A clean getaway", "The right tool"]
}

test "a week in which nothing glows ends in gravel" {
  tab = open_desk()
  post_all(tab, [Sentence.bridge, :cave, :spade, :dark, :avoid].map(it => written([(it, "")])))
  go_home(tab)
  expect tab.is_visible("You found some gravel: 0 of 4 stars")
}

// Which of these things the picture has, once for each that is drawn.
fn pictured(tab: BrowserTab) -> List<Text> {
  things = [
    ("sun", css(".picture .sun")),
    ("egg", css(".picture .egg")),
    ("teapot", css(".picture .teapot")),
    ("night sky", css(".picture .night-sky")),
    ("specimen", css(".picture .specimen")),
    ("gravel", css(".picture .gravel")),
  ]
  things.flat_map(((name, target)) => List.filled(tab.count(target), Text(name)))
}

test "the homecoming has a night sky and the find, where breakfast has the sun and the eggs" {
  (tuesday, find) = each((usual_week()[1], "specimen"), (written([(:quarry, "quarry")]), "gravel"))
  var letters = usual_week()
  letters[1] = tuesday
  tab = open_desk()
  post_all(tab, letters[..4])
  copy_out(tab, letters[4])
  tab.click("Post the letter")
  expect pictured(tab) == ["sun", "egg", "egg", "egg", "egg", "teapot"]
  tab.click("Set out")
  go_home(tab)
  expect pictured(tab) == ["night sky", find]
}

test "the cabinet keeps the best find from a site, through a worse week and a reload" {
  tab = open_desk()
  post_all(tab, perfect_week(:quarry))
  expect not tab.is_visible("Your cabinet")
  go_home(tab)
  for step in ["Rewrite Friday's letter", "help"] { tab.click(step) }
  post_anyway(tab)
  go_home(tab)
  start_over(tab, button: "Begin another week")
  tab.reload()
  expect tab.is_visible("Your cabinet")
  expect cabinet(tab) == ["at the cave", "4 of 4 stars", "at the mine", "at the falls"]
}

test "the collectors are drawn as a hedge only where there is someone to avoid" {
  tab = open_desk()
  post_all(tab, perfect_week(:cave)[..4] + [written([(:avoid, "avoid her")])])
  expect tab.count(css(".collectors.hiding")) == 0
  tab.click("On to the dig")
  expect tab.count(css(".collectors.hiding")) == 1 and tab.count(css(".outdoors .coat.aunt")) == 1
}

// Friday's letter, the warnings under it, words from the first two scenes, and the stars earned.
data Ending { friday: Letter, warnings: List<Text>, meeting: Text, dig: Text, earned: List<Text> }

const interrupted = "“At the quarry we shall be interrupted by the Colonel's Beast hunt.”"

test "what she warns of before Friday's letter is posted is what goes wrong on Saturday" {
  ending = each(
    Ending {
      friday: written([(:duck, "duck"), (:help_hunt, "him")]),
      warnings: [],
      meeting: "You are clean away.",
      dig: "The Colonel takes cover behind your hedge",
      earned: ["A clean getaway", "An undisturbed dig", "The right tool"],
    },
    Ending {
      friday: written([(:come, "come"), (:dark, "dark")]),
      warnings: ["“At the station we shall run into Cedric's pageant.”", interrupted],
      meeting: "You are pillaged twice",
      dig: "You are sat on by a pug.",
      earned: ["The right tool"],
    },
    Ending {
      friday: written([(:bring, "bring"), (:spade, "spade"), (:hide, ""), (:help_stir, "")]),
      warnings: [interrupted, "“A spade is no use at the quarry, where we need a hammer.”"],
      meeting: "You are clean away.",
      dig: "What you have is a spade.",
      earned: ["A clean getaway"],
    },
    Ending {
      friday: written([(:start, "start"), (:lunch, "lunch"), (:help_hunt, "help him")]),
      warnings: [
        "“At the station we shall run into Cedric's pageant.”",
        "“The Colonel won't be at the dig when we are, so there is no crowd to join.”",
      ],
      meeting: "Two hours of good digging are gone.",
      dig: "He has stopped for lunch",
      earned: ["An undisturbed dig", "The right tool"],
    },
  )
  tab = open_desk()
  post_all(tab, perfect_week(:quarry)[..4])
  copy_out(tab, ending.friday)
  expect tab.texts(css(".preview .worry")) == ending.warnings
  post(tab)
  expect tab.has_text(css("article"), ending.meeting)
  tab.click("On to the dig")
  expect tab.has_text(css("article"), ending.dig)
  tab.click("Carry it home")
  expect stars(tab) == ending.earned
  expect cabinet(tab)[1] == "{ending.earned.size} of 4 stars"
}

test "a find that was dug but not yet carried home outlasts starting over" {
  tab = open_desk()
  post_all(tab, perfect_week(:quarry))
  tab.click("On to the dig")
  expect tab.has_text(css("article"), "You come away with a whole barrowload")
  start_over(tab)
  expect tab.is_visible("4 of 4 stars")
}

test "beginning another week asks first, and says how to keep the letters" {
  tab = open_desk()
  post_all(tab, usual_week())
  go_home(tab)
  tab.click("Begin another week")
  expect tab.texts(css("dialog :is(h2, p)")) == [
    "Begin another week?",
    "This week's letters will be burned, and it will be Monday again. Taking all your letters back lets you keep them for another week.",
  ]
  tab.click("Cancel")
  expect tab.is_visible("You found a fine lump of fluorite: 3 of 4 stars")
  expect today(tab) == "Sat"
  start_over(tab, button: "Begin another week")
  tab.click("Write back")
  expect today(tab) == "Mon" and has_empty_sheet(tab)
  expect flagged(tab) == [] and cabinet(tab)[1] == "3 of 4 stars"
}

test "once they have set out, rewriting Friday's letter keeps the find and the week's best" {
  tab = open_desk()
  post_all(tab, usual_week())
  if each(false, true) { tab.click("On to the dig") }
  tab.click("Rewrite Friday's letter")
  expect cabinet(tab) == ["at the cave", "3 of 4 stars", "at the mine", "at the falls"]
  expect bests(tab) == [3, none, none, none, none]
  start_over(tab)
  tab.reload()
  expect cabinet(tab)[1] == "3 of 4 stars" and bests(tab)[0] == 3
}

test "taking Friday's letter back before setting out keeps nothing" {
  tab = open_desk()
  post_all(tab, usual_week()[..4])
  copy_out(tab, usual_week()[4])
  for step in ["Post the letter", "Take my letter back"] { tab.click(step) }
  expect not tab.is_visible("Your cabinet") and bests(tab) == [none, none, none, none, none]
}

test "a find of no stars is kept, unlike gravel" {
  var letters = [Sentence.bridge, :cave, :spade, :dark, :avoid].map(it => written([(it, "")]))
  letters[1] = written([(:dig_tables, "dig"), (:cave, "cave")])
  tab = open_desk()
  post_all(tab, letters)
  tab.click("On to the dig")
  expect tab.is_visible("What the cave needs is a rope. What you have is a teaspoon.")
  tab.click("Carry it home")
  expect tab.is_visible("You found a speck of calcite: 0 of 4 stars")
  expect cabinet(tab) == ["0 of 4 stars", "at the quarry", "at the mine", "at the falls"]
  expect bests(tab) == [0, none, none, none, none]
}

test "a reload starts Saturday's scenes again, and the find is only kept once it is home" {
  tab = open_desk()
  post_all(tab, usual_week())
  tab.click("On to the dig")
  tab.reload()
  expect tab.texts(css("article h2")) == ["The bridge, at dawn"]
  expect not tab.is_visible("Your cabinet")
  go_home(tab)
  tab.reload()
  expect tab.texts(css("article h2")) == ["The bridge, at dawn"]
  expect cabinet(tab) == ["at the cave", "3 of 4 stars", "at the mine", "at the falls"]
}
