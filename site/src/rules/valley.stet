// The places in the valley, on a map that is 600 units square, and what a dig there takes.
import json { Json }

pub type Coordinate = Int where 0 <= it <= 600
pub data Point { x: Coordinate, y: Coordinate }

pub fn Point.is_within(self, radius: Coordinate, center: Point) -> Bool {
  (across, down) = (@x - center.x, @y - center.y)
  across * across + down * down <= radius * radius
}

pub const winnies_house = Point { x: 300, y: 300 }

// The places where two people could meet.
pub table Landmark | at: Point {
  bridge           | Point { x: 250, y: 165 }
  lock             | Point { x: 436, y: 250 }
  mill             | Point { x: 350, y: 436 }
  station          | Point { x: 164, y: 350 }
}

pub type Tool = rope | hammer | pick | spade

// The places worth digging.
pub table Site | at: Point                | mineral: Str | tool: Tool {
  cave         | Point { x: 62, y: 233 }  | "calcite"    | :rope
  quarry       | Point { x: 367, y: 62 }  | "fluorite"   | :hammer
  mine         | Point { x: 538, y: 367 } | "willemite"  | :pick
  falls        | Point { x: 233, y: 538 } | "sodalite"   | :spade
}

pub Site is Json

pub table Hour | phrase: Str {
  dawn         | "at dawn"
  lunch        | "at lunchtime"
  tea          | "at teatime"
  dark         | "after dark"
}
