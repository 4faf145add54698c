// The five weeks that can be played.
import json { Json }
import ./sentences { Relative }

// `head_start` is the relative whose scheme is already under way on Monday.
pub table Week | title: Str | head_start: Relative? {
  first        | "First"    | none
  wet          | "Wet"      | :granny
  bull         | "Bull"     | :colonel
  well         | "Well"     | :cedric
  worst        | "Worst"    | :aunt
}

pub Week is Json

// Whether the family writes back, and holds you to your promises.
pub fn Week.is_harder(self) -> Bool { self != :first }
