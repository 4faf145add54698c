// What the claims on play say about the player's writing. None of this runs.
import ./game { Game, heard_in }
import ./letter { Line }
import ./sentences { Day, Sentence }

// What the player has written for a day, whether it is posted, on the desk or put aside.
pub spec fn writing_for(game: Game, day: Day) -> [Line] {
  if Int(day) < game.sent.size { return game.sent[Int(day)].lines }
  if Int(day) == game.sent.size { return game.draft.lines }
  if game.aside.get(day) is some(letter) { letter.lines } else { [] }
}

spec fn is_written(game: Game, day: Day, sentence: Sentence) -> Bool {
  any line in writing_for(game, day) { line.sentence == sentence }
}

pub spec fn is_posted(game: Game, sentence: Sentence) -> Bool {
  any letter in game.sent {
    any line in letter.lines { line.sentence == sentence }
  }
}

// Whether a day's letter has a sentence that it can still post.
spec fn can_post(game: Game, day: Day, sentence: Sentence) -> Bool {
  is_written(game, day, sentence) and not is_posted(game, sentence)
}

// The letter that was put aside for the new day is on the desk, less the sentences that have been
// posted since, which are the missing ones.
pub spec fn brings_back(before: Game, after: Game, missing: [Sentence]) -> Bool {
  used = heard_in(after.sent)
  if after.today() is some(day) and before.aside.get(day) is some(letter) {
    after.draft.lines == letter.lines.filter(line => not used.has(line.sentence))
      and missing == letter.visible().filter(sentence => used.has(sentence))
  } else {
    after.draft.lines.is_empty() and missing.is_empty()
  }
}

// Only the letter that comes back to the desk can lose anything.
pub spec fn spares_other_days(before: Game, after: Game) -> Bool {
  every day: Day {
    after.today() == day or writing_for(after, day) == writing_for(before, day)
  }
}

// Posting costs another day's letter the sentences that the desk warned of, and no others.
pub spec fn costs_what_was_at_stake(before: Game, after: Game) -> Bool {
  every day: Day {
    every sentence: Sentence {
      spec is_lost = can_post(before, day, sentence) and not can_post(after, day, sentence)
      before.at_stake(day).has(sentence) == (is_lost and before.today() != day)
    }
  }
}

// These are just the sentences that were written for the next desk, and aren't on its sheet.
pub spec fn names_what_is_gone(before: Game, after: Game, missing: [Sentence]) -> Bool {
  every sentence: Sentence {
    missing.has(sentence)
      == (after.today() is some(day)
        and is_written(before, day, sentence)
        and not is_written(after, day, sentence))
  }
}

// Saved.post's proof needs this, to get from what Game.post claims to what the desk says.
pub proof fn follow_the_sentences(before: Game, after: Game, missing: [Sentence]) {
  require after.sent == before.sent + [before.draft]
  require brings_back(before, after, missing) and spares_other_days(before, after)

  claim costs_what_was_at_stake(before, after) and names_what_is_gone(before, after, missing)
  claim every sentence in missing { is_posted(after, sentence) }

  // Posting uses up just the draft's sentences.
  prove every sentence: Sentence {
    is_posted(after, sentence)
      == (is_posted(before, sentence) or before.draft.visible().has(sentence))
  }

  prove every day: Day {
    if before.today() == day { before.at_stake(day).is_empty() }
  }

  prove every sentence in before.draft.visible() { not is_posted(before, sentence) }
  prove every day: Day {
    every sentence: Sentence {
      if Int(day) > before.sent.size {
        is_written(before, day, sentence)
          == (before.aside.get(day) is some(letter) and letter.visible().has(sentence))
      }
    }
  }

  // The next draft loses those that are used up.
  prove every day: Day {
    every sentence: Sentence {
      if after.today() == day {
        is_written(after, day, sentence)
          == (is_written(before, day, sentence) and not is_posted(after, sentence))
      }
    }
  }
}
