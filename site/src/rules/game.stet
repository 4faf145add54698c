// A week of letters, and the steps of play. Only the letters are kept, and plots.stet works out
// what comes of them.
import json { Json }
import ./family { FamilyQuestion }
import ./letter { Letter, Line, max_lines }
import ./mishap { mishap_on }
import ./outing { Outing }
import ./plan { Topic }
import ./plots { day_after, in_spite_of, keeps_clear_of_losses, on_arrival, outing_after }
import ./reading { Reading, consider }
import ./sentences { Day, Sentence }
import ./weeks { Week }
import ./writing { brings_back, writing_for }

// Play keeps to these rules, and a saved game that breaks one can't be read.
pub type Game {
  pub readonly week: Week = :first,
  // The letters that have been posted. Saves have always called them this.
  pub readonly sent: List<Letter> = [],
  pub readonly draft: Letter = Letter(),
  // The drafts that were on the desk when an earlier letter was taken back, each under its own day.
  pub readonly aside: Map<Day, Letter> = Map(),
}
  claim @sent.size <= Day.all.size
  // allow(slow-guard): a week has at most five letters, of four sentences each.
  claim every day, letter in @sent {
    not letter.lines.is_empty() and may_follow(@sent[..day], letter)
  }
  claim may_follow(@sent, @draft)
  // allow(slow-guard): at most four letters are put aside.
  claim every day, letter in @aside { may_wait(@sent.size, day, letter) }
  // Only posting a letter, or taking one back, changes what has been posted.
  claim every method except [post, take_back] { @sent == old @sent }
  // Nothing else touches the letters that are put aside.
  claim every method except [post, take_back] { @aside == old @aside }
  // Nothing else moves a game to another week.
  claim every method except [choose] { @week == old @week }

// Whether every sentence of a letter was on offer after these earlier ones.
fn may_follow(earlier: [Letter], letter: Letter) -> Bool {
  letter.lines.all(line => is_on_offer(earlier, line.sentence))
}

// Its day has come, the week isn't over, and it hasn't been posted already.
fn is_on_offer(earlier: [Letter], sentence: Sentence) -> Bool {
  Int(sentence.day) <= earlier.size < Day.all.size
    and earlier.all(letter => letter.lines.all(line => line.sentence != sentence))
}

// Whether a letter could have been put aside for that day, which is still to come. An earlier
// letter may have used one of its sentences since.
fn may_wait(posted: Size, day: Day, letter: Letter) -> Bool {
  posted < Int(day)
    and not letter.lines.is_empty()
    and letter.lines.all(line => Int(line.sentence.day) <= Int(day))
}

pub Game is Json

pub fn Game.new(week: Week = :first) -> Game { Game { week } }

// This game with those of the letters that could have been put aside in it, for loading.stet.
pub fn Game.with_aside(self, letters: [(Day, Letter)]) -> Game {
  claim result.week == @week and result.sent == @sent

  var game = copy self
  for (day, letter) in letters {
    if may_wait(@sent.size, day, letter) { game.aside[day] = letter }
  }

  game
}

// Returns false once a letter has been posted.
pub fn Game.choose(edit self, week: Week) -> Bool {
  claim result == @sent.is_empty()
  claim if result { @week == week and @draft == old @draft } else { identical(self, old self) }

  if not @sent.is_empty() { return false }
  @week = week
  true
}

// This is none on Saturday, when the last letter has gone.
pub fn Game.today(self) -> Day? {
  claim if result is some(day) { Int(day) == @sent.size } else { @sent.size == Day.all.size }

  day_after(@sent.size)
}

// Today's sentences, and those left over from earlier days.
pub fn Game.offered(self) -> List<Sentence> {
  claim every sentence: Sentence { result.has(sentence) == is_on_offer(@sent, sentence) }

  today = @today() else return []
  used = heard_in(@sent)
  prove every sentence: Sentence { Sentence.all.has(sentence) }
  Sentence.all.filter(sentence => Int(sentence.day) <= Int(today) and not used.has(sentence))
}

pub fn heard_in(letters: [Letter]) -> List<Sentence> {
  claim every sentence: Sentence {
    result.has(sentence) == any letter in letters {
      any line in letter.lines { line.sentence == sentence }
    }
  }

  letters.flat_map(letter => letter.visible())
}

// Where the letters that have been posted leave both plots.
pub fn Game.outing(self) -> Outing { outing_after(@week, @sent) }

// Where both plots will stand if the draft is posted as it is, unless a mishap follows.
pub fn Game.forecast(self) -> Outing {
  // It neither gives a mishap away nor forgets one.
  claim result.losses == @outing().losses and keeps_clear_of_losses(result)

  // It counts a silence just when the draft doesn't answer the question that was asked today.
  claim if @family_question() is some(question) and not question.is_answered_by(@draft.visible()) {
    result.family.unanswered == @outing().family.unanswered + [question]
  } else {
    result.family.unanswered == @outing().family.unanswered
  }

  on_arrival(@outing(), @today(), @draft)
}

// What a relative has added to today's letter from Winnie.
pub fn Game.family_question(self) -> FamilyQuestion? { @outing().family.question_on(@today()) }

// What she will make of the draft.
pub fn Game.reading(self) -> Reading { consider(@draft.hidden(), @outing().losses) }

// The sentences that the letter put aside for a day will lose if the draft is posted.
pub fn Game.at_stake(self, day: Day) -> List<Sentence> {
  claim every sentence: Sentence {
    result.has(sentence)
      == (@draft.visible().has(sentence)
        and @aside.get(day) is some(letter)
        and letter.visible().has(sentence))
  }

  claim if Int(day) <= @sent.size { result.is_empty() }

  waiting = @aside.get(day) else return []
  waiting.visible().filter(sentence => @draft.visible().has(sentence))
}

// Writes a sentence in the draft, if it is on offer. Another tab may have used it up.
pub fn Game.add(edit self, sentence: Sentence) {
  spec has_room = (old @draft).lines.size < max_lines and not (old @draft).visible().has(sentence)
  claim if has_room and is_on_offer(@sent, sentence) {
    @draft.lines == (old @draft).lines + [Line { sentence, marks: [] }]
  } else {
    identical(self, old self)
  }

  if @offered().has(sentence) { @draft.add(sentence) }
}

pub fn Game.remove(edit self, sentence: Sentence) { @draft.remove(sentence) }

pub fn Game.move(edit self, sentence: Sentence, to: Size) { @draft.move(sentence, to) }

pub fn Game.toggle(edit self, sentence: Sentence, position: Int) {
  @draft.toggle(sentence, position)
}

// Posts the draft, and puts on the desk any letter that was put aside for the next day. Returns the
// sentences that it comes back without, or none if the sheet is empty or the week is over.
pub fn Game.post(edit self) -> List<Sentence>? {
  spec was_posted = result is not none
  claim was_posted == (old @today() is not none and not (old @draft).lines.is_empty())
  claim if was_posted { @sent == old @sent + [old @draft] } else { identical(self, old self) }

  // The new draft is what was put aside for its day, but for any sentence that has been posted
  // since.
  claim if result is some(missing) { brings_back(old self, self, missing) }

  // That letter is no longer put aside, and the others still are.
  claim every day: Day {
    @aside.get(day) == if @today() == day { none } else { (old @aside).get(day) }
  }

  // What you were shown before posting is what happens, and then any mishap.
  claim if was_posted {
    @outing() == in_spite_of(mishap_on(@week, @today()), old @forecast())
  }

  claim if was_posted { @outing().family == (old @forecast()).family }
  claim if was_posted {
    spec struck = if mishap_on(@week, @today()) is none { none } else { @outing().losses.last() }
    every topic: Topic {
      spec is_reopened = struck is some(loss) and loss.order().topic() == topic
      @outing().plan.order_on(topic)
        == if is_reopened { none } else { (old @forecast()).plan.order_on(topic) }
    }
  }

  // Saturday is just as Friday's desk showed it, and so has the same stars.
  claim if old @today() == :friday and was_posted { @outing() == old @forecast() }

  // What is lost stays lost, and only a mishap that was due adds to it.
  claim every loss in (old @outing()).losses { @outing().losses.has(loss) }
  claim if was_posted {
    spec mishaps = if mishap_on(@week, @today()) is none { 0 } else { 1 }
    @outing().losses.size == (old @outing()).losses.size + mishaps
  }

  // The family hears every sentence, whether or not Winnie understands a thing.
  claim if was_posted {
    @outing().family.heard == (old @outing()).family.heard + (old @draft).visible()
  }

  if @today() is none or @draft.lines.is_empty() { return none }
  @sent.push(replace(edit @draft, Letter()))
  next_day = day_after(@sent.size) else return []
  returning = @aside.swap_remove(next_day) else return []
  used = heard_in(@sent)
  @draft = returning.except_for(used)
  returning.visible().filter(sentence => used.has(sentence))
}

// The last letter becomes the draft again, and the draft is put aside for its own day.
pub fn Game.take_back(edit self) {
  claim if (old @sent).is_empty() {
    identical(self, old self)
  } else {
    @sent + [@draft] == old @sent
  }

  // An empty sheet isn't put aside, and the other days' letters are left alone.
  claim every day: Day {
    spec is_put_aside =
      old @today() == day and not (old @sent).is_empty() and not (old @draft).lines.is_empty()
    @aside.get(day) == if is_put_aside { some(old @draft) } else { (old @aside).get(day) }
  }

  // No writing is thrown away, or moved to another day. Saved claims this of its steps too, but the
  // proof of take_back_and_post_again needs it here.
  claim every day: Day { writing_for(self, day) == writing_for(old self, day) }

  today = @today()
  latest = @sent.pop() else return
  begun = replace(edit @draft, latest)
  if today is some(day) and not begun.lines.is_empty() { @aside[day] = begun }
}
