// What the family makes of the letters. This file is only ever given sentences, and knows nothing
// of marks.
import ./sentences { Day, Relative, Sentence }
import ./valley { Coordinate, Hour, Point }
import ./weeks { Week }

pub const last_stage = 5
const head_start_stage = 2
const stages_for_silence = 2
const binding_promises = 3

// How far out of hand a scheme has got. At 0 it hasn't been thought of.
pub type Stage = Int where 0 <= it <= last_stage

// What a relative may add to Winnie's letter. A tie goes to whoever comes first here.
pub table FamilyQuestion | day: Day  | asker: Relative {
  feet                   | :tuesday  | :aunt
  decoy                  | :tuesday  | :colonel
  jar                    | :tuesday  | :granny
  sea                    | :tuesday  | :cedric
  parrot                 | :thursday | :aunt
  bunk                   | :thursday | :colonel
  onions                 | :thursday | :granny
  longship               | :thursday | :cedric
}

pub fn FamilyQuestion.is_answered_by(self, sentences: [Sentence]) -> Bool {
  sentences.any(sentence => sentence.listener == @asker)
}

pub data Family {
  week: Week = :first,
  // Every sentence that has been read aloud, in order.
  heard: List<Sentence>,
  // The questions to which they have taken silence for yes.
  unanswered: List<FamilyQuestion> = [],
}

// What is asked on a morning when things stand like this.
pub fn Family.question_on(self, day: Day?) -> FamilyQuestion? {
  claim (result is not none) == (@week != :first and (day == :tuesday or day == :thursday))

  // The scheme at the lowest stage asks. Ties go to Aunt Honoria, the Colonel, Granny and Cedric.
  spec rank = [Relative.aunt, :colonel, :granny, :cedric]
  claim if result is some(question) {
    question.day == day and every at, other in rank {
      @stage(question.asker) < @stage(other)
        or (@stage(question.asker) == @stage(other) and rank[..at + 1].has(question.asker))
    }
  }

  if not @week.is_harder() { return none }
  FamilyQuestion.all
    .filter(question => question.day == day)
    .min_by(question => @stage(question.asker))
}

// Reads that day's letter aloud.
pub fn Family.hear(edit self, day: Day?, sentences: [Sentence]) {
  claim @week == old @week and @heard == old @heard + sentences

  // Silence is only taken for yes by one who asked that day, and got no sentence of their own.
  claim if old @question_on(day) is some(question)
      and every sentence in sentences { sentence.listener != question.asker } {
    @unanswered == old @unanswered + [question]
  } else {
    @unanswered == old @unanswered
  }

  if @question_on(day) is some(question) and not question.is_answered_by(sentences) {
    @unanswered.push(question)
  }

  @heard.extend(sentences)
}

pub fn Family.taken_for_yes(self, relative: Relative) -> List<FamilyQuestion> {
  @unanswered.filter(question => question.asker == relative)
}

pub fn Family.taken_to_heart(self, relative: Relative) -> List<Sentence> {
  @heard.filter(sentence => sentence.listener == relative)
}

// Each sentence grows its listener's scheme by one stage, and each silence its asker's by two.
pub fn Family.stage(self, relative: Relative) -> Stage {
  spec start = if @week.head_start == relative { 2 } else { 0 }
  claim (result > 0) == is_encouraged(self, relative)
  claim result
    == min(start + @taken_to_heart(relative).size + 2 * @taken_for_yes(relative).size, last_stage)

  head_start = if @week.head_start == relative { head_start_stage } else { 0 }
  sentences = @heard.count(sentence => sentence.listener == relative)
  silences = @unanswered.count(question => question.asker == relative)
  min(head_start + sentences + stages_for_silence * silences, last_stage)
}

// Whether a relative had a head start, was written about, or was left without an answer.
pub spec fn is_encouraged(family: Family, relative: Relative) -> Bool {
  family.week.head_start == relative
    or family.heard.any(sentence => sentence.listener == relative)
    or family.unanswered.any(question => question.asker == relative)
}

// Whether a scheme has spread far enough to be in anybody's way.
pub fn Family.is_carried_away(self, relative: Relative) -> Bool { @stage(relative) >= 2 }

// A scheme spreads in a circle from here.
pub table headquarters(relative: Relative) -> Point {
  :aunt    => Point { x: 170, y: 170 }
  :colonel => Point { x: 430, y: 170 }
  :granny  => Point { x: 430, y: 430 }
  :cedric  => Point { x: 170, y: 430 }
}

// The hour at which a scheme stops, because its owner is asleep or eating.
pub table rest_hour(relative: Relative) -> Hour {
  :aunt    => :dawn
  :colonel => :lunch
  :cedric  => :tea
  :granny  => :dark
}

// Each sentence is one promise to its listener, and each silence one to its asker.
pub fn Family.promises(self, relative: Relative) -> Int {
  claim result
    == @heard.count(sentence => sentence.listener == relative)
      + @unanswered.count(question => question.asker == relative)

  @taken_to_heart(relative).size + @taken_for_yes(relative).size
}

// Whether a relative has been promised so much that they go without their rest.
pub fn Family.waits_up(self, relative: Relative) -> Bool {
  claim result == (@week != :first and @promises(relative) >= 3)

  @week.is_harder() and @promises(relative) >= binding_promises
}

// The radius of a scheme on the map.
pub fn Family.reach(self, relative: Relative) -> Coordinate {
  stage = @stage(relative)
  if stage == 0 { 0 } else { 50 * stage + 2 }
}

pub fn Family.covers(self, relative: Relative, place: Point) -> Bool {
  @stage(relative) > 0 and place.is_within(@reach(relative), headquarters(relative))
}

// Whose schemes will be at a place on Saturday, at that hour.
pub fn Family.found_at(self, place: Point, hour: Hour) -> List<Relative> {
  present = Relative.all.filter(relative => @covers(relative, place))
  present.filter(relative => rest_hour(relative) != hour or @waits_up(relative))
}
