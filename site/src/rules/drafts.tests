// Helpers for writing letters in tests.
import ./codebook { bare }
import ./game { Game }
import ./letter { Letter }
import ./sentences { Sentence }
import ./valley { Site }
import ./weeks { Week }

pub fn position_of(word: Str, sentence: Sentence) -> Int {
  sentence.words().find_where(it => bare(it) == word) else panic("{sentence.name} has no {word}")
}

// Each line is a sentence, and the words to mark in it.
pub fn written(lines: [(Sentence, Str)]) -> Letter {
  var draft = Letter()
  for (sentence, marked) in lines {
    draft.add(sentence)
    for word in marked.words() { draft.toggle(sentence, position_of(word, sentence)) }
  }

  draft
}

// Copies a letter onto a game's empty sheet, as a player would.
pub fn write_in(edit game: Game, letter: Letter) {
  for line in letter.lines {
    game.add(line.sentence)
    for at in line.marks { game.toggle(line.sentence, at) }
  }

  expect game.draft == letter
}

pub fn played(letters: [Letter], week: Week = :first) -> Game {
  var game = Game(week: week)
  for letter in letters {
    write_in(edit game, letter)
    expect game.post() is not none
  }

  game
}

// A week of letters that earns every star at a site.
pub fn perfect_week(site: Site) -> List<Letter> {
  match site {
    :cave => [
      written([(:meet_beast, "meet"), (:mill, "mill")]),
      written([(:dig_helmet, "dig"), (:cave, "cave")]),
      written([(:take_tricks, "take"), (:rope, "rope")]),
      written([(:start, "start"), (:dark, "dark")]),
      written([(:join_chorus, "join"), (:avoid, "aunt")]),
    ]
    :quarry => [
      written([(:wait, "wait"), (:station, "station")]),
      written([(:dig_tables, "dig"), (:quarry, "quarry")]),
      written([(:pack, "pack"), (:hammer, "hammer")]),
      written([(:leave, "leave"), (:tea, "tea")]),
      written([(:help_hunt, "help him")]),
    ]
    :mine => [
      written([(:meet_beast, "meet"), (:bridge, "bridge")]),
      written([(:dig_helmet, "dig"), (:mine, "mine")]),
      written([(:pack, "pack"), (:pick, "pick")]),
      written([(:start, "start"), (:lunch, "lunch")]),
      written([(:join_chorus, "join"), (:dodge, "granny")]),
    ]
    :falls => [
      written([(:wait, "wait"), (:lock, "lock")]),
      written([(:dig_helmet, "dig"), (:falls, "falls")]),
      written([(:bring, "bring"), (:spade, "spade")]),
      written([(:come, "come"), (:dawn, "dawn")]),
      written([(:help_stir, "help"), (:hide, "cedric")]),
    ]
  }
}

// A week that answers each question on its day, and earns three stars.
pub fn usual_week() -> List<Letter> {
  [
    written([(:wait, "wait"), (:bridge, "bridge")]),
    written([(:dig_tables, "dig"), (:quarry, "quarry")]),
    written([(:pack, "pack"), (:hammer, "hammer")]),
    written([(:leave, "leave"), (:dawn, "dawn")]),
    written([(:duck, "duck"), (:help_hunt, "him")]),
  ]
}

// Letters that earn every star in a week.
pub fn winning(week: Week) -> List<Letter> {
  match week {
    :first => perfect_week(:quarry)
    :wet => usual_week()[..3] + [
      written([(:meet_author, "meet"), (:mill, "mill"), (:start, "start"), (:dark, "dark")]),
      written([(:help_hunt, "help him")]),
    ]
    :bull => [
      written([(:meet_beast, "meet"), (:mill, "mill")]),
      written([(:dig_tables, "dig"), (:cave, "cave")]),
      written([(:dig_helmet, "dig"), (:quarry, "quarry"), (:pack, "pack"), (:hammer, "hammer")]),
      written([(:leave, "leave"), (:dark, "dark")]),
      written([(:help_hunt, "help him")]),
    ]
    :well => [
      written([(:wait, "wait"), (:station, "station")]),
      written([(:search, "search"), (:cave, "cave")]),
      written([(:take_tricks, "take"), (:rope, "rope")]),
      written([(:dig_helmet, "dig"), (:mine, "mine"), (:leave, "leave"), (:tea, "tea")]),
      written([(:pack, "pack"), (:pick, "pick"), (:help_stir, "help"), (:dodge, "granny")]),
    ]
    :worst => [
      written([(:wait, "wait"), (:lock, "lock")]),
      written([(:dig_tables, "dig"), (:falls, "falls")]),
      written([(:dig_helmet, "dig"), (:mine, "mine"), (:bring, "bring"), (:pick, "pick")]),
      written([(:meet_author, "meet"), (:bridge, "bridge"), (:leave, "leave"), (:dawn, "dawn")]),
      written([(:join_chorus, "join"), (:help_stir, "granny")]),
    ]
  }
}
