// Where a chain ends, and how much area it encloses.
import ./chain { Chain }
import ./path { area_after, x_after, y_after }
import ./word { Step, Turns, east, lanes, north, south, west }

part proofs/walk

pub data Point { x: Int, y: Int }

pub const origin = Point { x: 0, y: 0 }

pub fn Point.plus(self, offset: Point) -> Point { Point { x: @x + offset.x, y: @y + offset.y } }

pub fn Point.minus(self, offset: Point) -> Point { Point { x: @x - offset.x, y: @y - offset.y } }

// Turns the point clockwise around the origin.
pub fn Point.turned(self, turns: Turns) -> Point {
  // Pieces are turned at random, so this is quicker than a branch for each case.
  (cosine, sine) = (x_change(turns), y_change(turns))
  Point { x: @x * cosine - @y * sine, y: @x * sine + @y * cosine }
}

pub fn x_change(step: Step) -> Int { Int(step == east) - Int(step == west) }

pub fn y_change(step: Step) -> Int { Int(step == south) - Int(step == north) }

pub fn Point.after(self, step: Step) -> Point {
  Point { x: @x + x_change(step), y: @y + y_change(step) }
}

// The outcome of walking from the origin. For a closed clockwise outline, `area` is what's inside.
pub data Walk { end: Point, area: Int }

// The walk of the four steps in one byte.
data Group { x: i8, y: i8, area: i8 }

fn walk_group(steps: u8) -> Group {
  var x = 0, y = 0, area = 0
  for lane in 0..4 {
    step = word.step_at(steps, lane)
    area += x * y_change(step)
    x += x_change(step)
    y += y_change(step)
  }

  Group { x: i8(x), y: i8(y), area: i8(area) }
}

const groups: List<Group> = List.filled_by(256, steps => walk_group(u8(steps)))

// Walks a chain four steps at a time.
pub fn measure(chain: Chain) -> Walk {
  claim result.end.x == x_after(chain.steps(), chain.size)
  claim result.end.y == y_after(chain.steps(), chain.size)
  claim result.area == area_after(chain.steps(), chain.size)

  spec walked = chain.all_lanes()
  var x = 0, y = 0, area = 0
  for index, steps in chain.words {
    for byte in 0..8 {
      invariant x == x_after(walked, index * lanes + byte * 4)
      invariant y == y_after(walked, index * lanes + byte * 4)
      invariant area == area_after(walked, index * lanes + byte * 4)

      group = groups[word.byte_at(steps, byte)]
      proof group_walks_on(chain, index, byte)
      area += x * group.y + group.area
      x += group.x
      y += group.y
    }
  }

  // The last word's spare lanes were walked as steps east, which add no area.
  spare_lanes = chain.words.size * lanes - chain.size
  proof spare_lanes_go_east(chain, chain.words.size * lanes)
  Walk { end: Point { x: x - spare_lanes, y }, area }
}
