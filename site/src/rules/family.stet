// What the family makes of the letters. This file is only ever given sentences, and knows nothing
// of marks.
import ./sentences { Relative, Sentence }
import ./valley { Coordinate, Hour, Point }
import ./weeks { Week }

pub const last_stage = 5
const head_start_stage = 2

// How far out of hand a scheme has got. At 0 it hasn't been thought of.
pub type Stage = Int where 0 <= it <= last_stage

// `heard` has every sentence that has been read aloud, in order.
pub data Family { week: Week = :first, heard: List<Sentence> }

pub fn Family.taken_to_heart(self, relative: Relative) -> List<Sentence> {
  @heard.filter(sentence => sentence.listener == relative)
}

// Each sentence grows its listener's scheme by one stage.
pub fn Family.stage(self, relative: Relative) -> Stage {
  spec start = if @week.head_start == relative { 2 } else { 0 }
  claim (result > 0) == (start > 0 or any sentence in @heard { sentence.listener == relative })
  claim result == min(start + @taken_to_heart(relative).size, last_stage)

  head_start = if @week.head_start == relative { head_start_stage } else { 0 }
  min(head_start + @heard.count(sentence => sentence.listener == relative), last_stage)
}

// Whether a scheme has spread far enough to be in anybody's way.
pub fn Family.is_carried_away(self, relative: Relative) -> Bool { @stage(relative) >= 2 }

// A scheme spreads in a circle from here.
pub table headquarters(relative: Relative) -> Point {
  :aunt    => Point { x: 170, y: 170 }
  :colonel => Point { x: 430, y: 170 }
  :granny  => Point { x: 430, y: 430 }
  :cedric  => Point { x: 170, y: 430 }
}

// The hour at which a scheme stops, because its owner is asleep or eating.
pub table rest_hour(relative: Relative) -> Hour {
  :aunt    => :dawn
  :colonel => :lunch
  :cedric  => :tea
  :granny  => :dark
}

// The radius of a scheme on the map.
pub fn Family.reach(self, relative: Relative) -> Coordinate {
  stage = @stage(relative)
  if stage == 0 { 0 } else { 50 * stage + 2 }
}

pub fn Family.covers(self, relative: Relative, place: Point) -> Bool {
  @stage(relative) > 0 and place.is_within(@reach(relative), headquarters(relative))
}

// Whose schemes will be at a place on Saturday, at that hour.
pub fn Family.found_at(self, place: Point, hour: Hour) -> List<Relative> {
  Relative.all.filter(relative => @covers(relative, place) and rest_hour(relative) != hour)
}
