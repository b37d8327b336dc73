part of squares

spec fn has_lane(starts: u32, lane: Int) -> Bool {
  require 0 <= lane < 32

  (starts >> (lane % 16 * 2 + lane / 16)) & 1 == 1
}

// Like path.is_corner, for one track of some rows.
spec fn is_corner_in(rows: [bundle.Words], track: Int, at: Int) -> Bool {
  opaque

  require 0 <= track < tracks

  (before, after) = (bundle.step_in(rows, track, at - 1), bundle.step_in(rows, track, at))
  after == (before + 1) % 4
    and bundle.step_in(rows, track, at - 4) == before
    and bundle.step_in(rows, track, at - 3) == before
    and bundle.step_in(rows, track, at - 2) == before
    and bundle.step_in(rows, track, at + 1) == after
    and bundle.step_in(rows, track, at + 2) == after
    and bundle.step_in(rows, track, at + 3) == after
}

// A track's last `count` corners are those that begin in its first `size` steps, in order.
spec fn are_last_corners(
  corners: [Counts; 4],
  track: Int,
  count: Int,
  rows: [bundle.Words],
  size: Int,
) -> Bool {
  require 0 <= track < tracks

  (a, b, c, d) = (corners[0][track], corners[1][track], corners[2][track], corners[3][track])
  0 <= count <= 4
    and (count < 1 or shoulder <= d < size + shoulder)
    and (count < 2 or shoulder <= c < d)
    and (count < 3 or shoulder <= b < c)
    and (count < 4 or shoulder <= a < b)
    and every at in shoulder..size + shoulder {
      is_corner_in(rows, track, at)
        == ((count >= 1 and at == d)
          or (count >= 2 and at == c)
          or (count >= 3 and at == b)
          or (count >= 4 and at == a))
    }
}

spec fn is_shifted(
  now: [Counts; 4],
  was: [Counts; 4],
  track: Int,
  is_moved: Bool,
  added: Int,
) -> Bool {
  require 0 <= track < tracks

  if is_moved {
    now[0][track] == was[1][track]
      and now[1][track] == was[2][track]
      and now[2][track] == was[3][track]
      and now[3][track] == added
  } else {
    now[0][track] == was[0][track]
      and now[1][track] == was[1][track]
      and now[2][track] == was[2][track]
      and now[3][track] == was[3][track]
  }
}

proof fn row_has_corners(rows: [bundle.Words], track: Int, index: Int, size: i16, starts: u32) {
  require 0 <= track < tracks, 0 <= index < rows.size

  spec steps = rows[index][track]
  spec next = bundle.word_in(rows, track, index + 1)

  require every lane in 0..32 {
    has_lane(starts, lane)
      == (lane < size - index * lanes and word.begins_corner(word.spanning(steps, next, lane), 0))
  }

  claim every at in index * lanes + shoulder..(index + 1) * lanes + shoulder {
    has_lane(starts, at - index * lanes - shoulder)
      == (at < size + shoulder and is_corner_in(rows, track, at))
  } by {
    spec window = word.spanning(steps, next, at - index * lanes - shoulder)
    prove every lane in 0..8 {
      word.step_at(window, lane) == bundle.step_in(rows, track, at - shoulder + lane)
    }

    word.corner_spelled_out(window, 0)
    unfold is_corner_in(rows, track, at)
  }
}

proof fn one_more_row(
  now: [Counts; 4],
  was: [Counts; 4],
  track: Int,
  count: Int,
  rows: [bundle.Words],
  index: Int,
  size: Int,
  found: Int,
  position: Int,
) {
  require 0 <= track < tracks, index >= 0, found == 0 or found == 1 or found == too_many
  require shoulder <= position < shoulder + lanes
  require count > 4 or are_last_corners(was, track, count, rows, min(size, index * lanes))
  require is_shifted(now, was, track, found != 0, index * lanes + position)
  require found == too_many
    or every at in index * lanes + shoulder..(index + 1) * lanes + shoulder {
      (at < size + shoulder and is_corner_in(rows, track, at))
        == (found == 1 and at == index * lanes + position)
    }

  claim count + found > 4
    or are_last_corners(now, track, count + found, rows, min(size, (index + 1) * lanes))

  if found == 1 {
    prove is_corner_in(rows, track, index * lanes + position)
      and index * lanes + position < size + shoulder
  }
}
