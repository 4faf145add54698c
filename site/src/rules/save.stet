// All that the browser keeps. Every tab shares it, so it may have moved on from what one of them
// shows. A step that posts or destroys a letter is therefore told what the player saw.
import json { Json }
import ./cabinet { Cabinet }
import ./game { Game }
import ./sentences { Day, Sentence }
import ./weeks { Week }
import ./writing {
  costs_what_was_at_stake, follow_the_sentences, is_posted, names_what_is_gone, spares_other_days,
  writing_for,
}

pub type Saved {
  pub readonly game: Game = Game(),
  // Whether Winnie's letter is open.
  pub readonly is_reading: Bool = true,
  pub readonly cabinet: Cabinet = Cabinet(),
  // Whether something couldn't be read, and the player has yet to dismiss the notice of it.
  pub readonly was_damaged: Bool = false,
  // The sentences that today's letter came back without.
  pub readonly missing: List<Sentence> = [],
}
  // The desk names what is missing for as long as that letter is today's.
  claim every method except [post, take_back, start_over] { @missing == old @missing }
  // No step costs the collectors a specimen.
  claim every method {
    every site, stars in (old @cabinet).best {
      @cabinet.best.get(site) is some(kept) and kept >= stars
    }
  }
  // Nor does one lower a week's best.
  claim every method {
    every week, stars in (old @cabinet).by_week {
      @cabinet.by_week.get(week) is some(kept) and kept >= stars
    }
  }
  // Only the player's own step posts a letter, and that is the draft that they saw.
  claim every method except [post] {
    @game.sent.size <= (old @game).sent.size and @game.sent == (old @game).sent[..@game.sent.size]
  }
  // The letters that are put aside stay through every other step, such as choosing a week.
  claim every method except [post, take_back, start_over] { @game.aside == (old @game).aside }
  // Starting over is the only step that burns a letter. Of the rest, only editing or posting the
  // draft changes what is written for any day.
  claim every method except [add, remove, move, toggle, post, start_over] {
    every day: Day { writing_for(@game, day) == writing_for(old @game, day) }
  }
  // Once they have set out, no step leaves that Saturday without its find going into the cabinet.
  claim every method {
    if old @has_set_out() {
      (@has_set_out() and @game == old @game) or holds_find_of(@cabinet, old @game)
    }
  }
  // Until then there is nothing to keep.
  claim every method { old @has_set_out() or @cabinet == old @cabinet }

fn Saved.has_set_out(self) -> Bool { @game.today() is none and not @is_reading }

spec fn holds_find_of(cabinet: Cabinet, game: Game) -> Bool {
  saturday = game.outing()
  site = saturday.plan.site else return true
  cabinet.best.get(site) is some(kept)
    and kept >= saturday.stars()
    and cabinet.by_week.get(game.week) is some(best)
    and best >= saturday.stars()
}

pub Saved is Json

pub fn Saved.new() -> Saved { Saved {} }

// These two are for loading.stet, and are no steps of play.
pub fn Saved.damaged(
  take game: Game,
  is_reading: Bool,
  take cabinet: Cabinet,
  take missing: List<Sentence>,
) -> Saved {
  Saved { game, is_reading, cabinet, was_damaged: true, missing }
}

pub fn Saved.with_cabinet(take self, take cabinet: Cabinet) -> Saved { Saved { ..self, cabinet } }

pub fn Saved.set_damaged(edit self, was_damaged: Bool) { @was_damaged = was_damaged }

pub fn Saved.set_reading(edit self, is_reading: Bool) {
  // A tab that has fallen behind can reopen her letter after they have set out.
  if is_reading { @keep_find() }
  @is_reading = is_reading
}

pub fn Saved.add(edit self, sentence: Sentence) { @game.add(sentence) }

pub fn Saved.remove(edit self, sentence: Sentence) { @game.remove(sentence) }

pub fn Saved.move(edit self, sentence: Sentence, to: Size) { @game.move(sentence, to) }

pub fn Saved.toggle(edit self, sentence: Sentence, position: Int) {
  @game.toggle(sentence, position)
}

pub fn Saved.keep_find(edit self) {
  claim if @has_set_out() { holds_find_of(@cabinet, @game) }

  if @has_set_out() { @cabinet.keep(@game) }
}

// Moves to a week and opens its first letter, unless one of ours has been posted.
pub fn Saved.choose(edit self, week: Week) -> Bool {
  claim result == (old @game).sent.is_empty()
  claim if result {
    @game.week == week and @game.draft == (old @game).draft
  } else {
    identical(self, old self)
  }

  if not @game.choose(week) { return false }
  @is_reading = true
  true
}

// Posts the draft and opens her reply, if this is the game that was previewed.
pub fn Saved.post(edit self, seen: Game) -> Bool {
  claim result == (old @game == seen and not seen.draft.lines.is_empty())
  claim if result { @game.sent == seen.sent + [seen.draft] } else { identical(self, old self) }
  claim spares_other_days(old @game, @game)
  claim if result { costs_what_was_at_stake(seen, @game) }
  claim if result { names_what_is_gone(seen, @game, @missing) }

  // The reason that the desk gives for a missing sentence is true.
  claim if result {
    every sentence in @missing { is_posted(@game, sentence) }
  }

  if @game != seen { return false }
  @missing = @game.post() else return false
  proof follow_the_sentences(seen, @game, @missing)
  @is_reading = true
  true
}

// Puts the last letter back on the desk, and keeps any find. That destroys nothing, whatever the
// player saw.
pub fn Saved.take_back(edit self) -> Bool {
  claim result == not (old @game).sent.is_empty()
  claim if result {
    @game.sent + [@game.draft] == (old @game).sent and @missing.is_empty()
  } else {
    identical(self, old self)
  }

  if @game.sent.is_empty() { return false }
  @keep_find()
  @game.take_back()
  @missing = []
  @is_reading = false
  true
}

// Burns the week, if it is the one that the player saw, and keeps what it found. The same week
// then begins again.
pub fn Saved.start_over(edit self, seen: Game) -> Bool {
  claim result == (old @game == seen)
  claim if result { @game == Game(week: seen.week) } else { identical(self, old self) }

  claim if result { @game.aside.is_empty() and @missing.is_empty() }

  if @game != seen { return false }
  @keep_find()
  @game = Game(week: seen.week)
  @missing = []
  @is_reading = true
  true
}
