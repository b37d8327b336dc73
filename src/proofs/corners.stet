// Why the corners and offsets that are found 32 at a time are those of each outline.
part of squares

spec fn has_lane(starts: u32, lane: Int) -> Bool {
  require 0 <= lane < 32

  (starts >> (lane % 16 * 2 + lane / 16)) & 1 == 1
}

// Like path.is_corner, for one track of some rows.
spec fn is_corner_in(rows: [bundle.Words], track: Int, at: Int) -> Bool {
  opaque

  require 0 <= track < tracks

  (before, after) = (bundle.step_in(rows, track, at - 1), bundle.step_in(rows, track, at))
  after == (before + 1) % 4
    and bundle.step_in(rows, track, at - 4) == before
    and bundle.step_in(rows, track, at - 3) == before
    and bundle.step_in(rows, track, at - 2) == before
    and bundle.step_in(rows, track, at + 1) == after
    and bundle.step_in(rows, track, at + 2) == after
    and bundle.step_in(rows, track, at + 3) == after
}

// A track's last `count` corners are those that begin in its first `size` steps, in order.
spec fn are_last_corners(
  corners: [Counts; 4],
  track: Int,
  count: Int,
  rows: [bundle.Words],
  size: Int,
) -> Bool {
  require 0 <= track < tracks

  (a, b, c, d) = (corners[0][track], corners[1][track], corners[2][track], corners[3][track])
  0 <= count <= 4
    and (count < 1 or shoulder <= d < size + shoulder)
    and (count < 2 or shoulder <= c < d)
    and (count < 3 or shoulder <= b < c)
    and (count < 4 or shoulder <= a < b)
    and every at in shoulder..size + shoulder {
      is_corner_in(rows, track, at)
        == ((count >= 1 and at == d)
          or (count >= 2 and at == c)
          or (count >= 3 and at == b)
          or (count >= 4 and at == a))
    }
}

spec fn is_shifted(
  now: [Counts; 4],
  was: [Counts; 4],
  track: Int,
  is_moved: Bool,
  added: Int,
) -> Bool {
  require 0 <= track < tracks

  if is_moved {
    now[0][track] == was[1][track]
      and now[1][track] == was[2][track]
      and now[2][track] == was[3][track]
      and now[3][track] == added
  } else {
    now[0][track] == was[0][track]
      and now[1][track] == was[1][track]
      and now[2][track] == was[2][track]
      and now[3][track] == was[3][track]
  }
}

proof fn row_has_corners(rows: [bundle.Words], track: Int, index: Int, size: i16, starts: u32) {
  require 0 <= track < tracks, 0 <= index < rows.size

  spec steps = rows[index][track]
  spec next = bundle.word_in(rows, track, index + 1)

  require every lane in 0..32 {
    has_lane(starts, lane)
      == (lane < size - index * lanes and word.begins_corner(word.spanning(steps, next, lane), 0))
  }

  claim every at in index * lanes + shoulder..(index + 1) * lanes + shoulder {
    has_lane(starts, at - index * lanes - shoulder)
      == (at < size + shoulder and is_corner_in(rows, track, at))
  } by {
    spec window = word.spanning(steps, next, at - index * lanes - shoulder)
    prove every lane in 0..8 {
      word.step_at(window, lane) == bundle.step_in(rows, track, at - shoulder + lane)
    }

    word.corner_spelled_out(window, 0)
  }
}

proof fn one_more_row(
  now: [Counts; 4],
  was: [Counts; 4],
  track: Int,
  count: Int,
  rows: [bundle.Words],
  index: Int,
  size: Int,
  found: Int,
  position: Int,
) {
  require 0 <= track < tracks, index >= 0, found == 0 or found == 1 or found == too_many
  require shoulder <= position < shoulder + lanes
  require count > 4 or are_last_corners(was, track, count, rows, min(size, index * lanes))
  require is_shifted(now, was, track, found != 0, index * lanes + position)
  require found == too_many
    or every at in index * lanes + shoulder..(index + 1) * lanes + shoulder {
      (at < size + shoulder and is_corner_in(rows, track, at))
        == (found == 1 and at == index * lanes + position)
    }

  claim count + found > 4
    or are_last_corners(now, track, count + found, rows, min(size, (index + 1) * lanes))
}

spec fn is_lap_of(laps: Bundle, outlines: Bundle, track: Int) -> Bool {
  require 0 <= track < tracks

  outline = outlines.steps(track)
  laps.sizes[track] == outline.size + overlap
    and (outline.size < overlap or laps.steps(track) == outline + outline[..overlap])
}

// The outline's corners are at these four positions of a lap that goes a little further.
spec fn splits_at(outline: [Step], lap: [Step], a: Int, b: Int, c: Int, d: Int) -> Bool {
  end = outline.size + shoulder
  shoulder <= a < b < c < d < end <= lap.size
    and split.corners(outline).size == 4
    and split.edge(outline, 0) == lap[a..b]
    and split.edge(outline, 1) == lap[b..c]
    and split.edge(outline, 2) == lap[c..d]
    and split.edge(outline, 3) == lap[d..end] + lap[shoulder..a]
    and split.heading(outline, 0) == lap[a]
    and split.x(outline, 0) == path.x_after(lap[0..a], a)
    and split.y(outline, 0) == path.y_after(lap[0..a], a)
}

proof fn found_corners_split(laps: Bundle, outlines: Bundle, track: Int, corners: [Counts; 4]) {
  require 0 <= track < tracks, is_lap_of(laps, outlines, track)
  require are_last_corners(corners, track, 4, laps.rows, outlines.sizes[track])

  spec (a, b, c, d) = (corners[0][track], corners[1][track], corners[2][track], corners[3][track])
  spec outline = outlines.steps(track)
  claim splits_at(outline, laps.steps(track), a, b, c, d)

  prove is_corner_in(laps.rows, track, a) and is_corner_in(laps.rows, track, b)

  prove every at in shoulder..outline.size + shoulder {
    is_corner_in(laps.rows, track, at) == path.is_corner(split.laps(outline), at)
  }

  spec found: [Int] = [a, b, c, d]
  split.these_are_the_corners(outline, found)
  lap_splits(outline, laps.steps(track), a, b, c, d)
}

proof fn lap_splits(outline: [Step], lap: [Step], a: Int, b: Int, c: Int, d: Int) {
  require outline.size >= overlap, lap == outline + outline[..overlap]
  require split.corners(outline) == [a, b, c, d]
  claim splits_at(outline, lap, a, b, c, d)
}

spec fn count_in(rows: [bundle.Words], track: Int, step: Step, end: Int) -> Int {
  require 0 <= track < tracks

  if end <= 0 {
    0
  } else {
    count_in(rows, track, step, end - 1) + Int(bundle.step_in(rows, track, end - 1) == step)
  }
}

spec fn are_counted(
  rows: [bundle.Words],
  track: Int,
  end: Int,
  norths: Int,
  souths: Int,
  wests: Int,
) -> Bool {
  require 0 <= track < tracks

  norths == count_in(rows, track, word.north, end)
    and souths == count_in(rows, track, word.south, end)
    and wests == count_in(rows, track, word.west, end)
}

proof fn one_more_lane(steps: u64, step: Step, lane: Int) {
  require 0 <= lane < lanes, step != word.east
  claim count_steps(bundle.kept(steps, lane + 1), step)
    == count_steps(bundle.kept(steps, lane), step) + Int(word.step_at(steps, lane) == step) by bits
  claim count_steps(bundle.kept(steps, 0), step) == 0 and bundle.kept(steps, lanes) == steps by bits
}

proof fn word_is_counted(rows: [bundle.Words], track: Int, index: Int, step: Step, count: Int) {
  require 0 <= track < tracks, 0 <= index < rows.size, step != word.east, 0 <= count <= lanes
  decreases count

  spec steps = rows[index][track]
  claim count_in(rows, track, step, index * lanes + count)
    == count_in(rows, track, step, index * lanes) + count_steps(bundle.kept(steps, count), step)
  claim bundle.kept(steps, lanes) == steps

  one_more_lane(steps, step, max(count - 1, 0))
  if count > 0 { word_is_counted(rows, track, index, step, count - 1) }
}

proof fn counts_give_end(chains: Bundle, track: Int, end: Int) {
  require 0 <= track < tracks, 0 <= end <= chains.rows.size * lanes
  decreases end

  spec own = min(end, chains.sizes[track])
  spec norths = count_in(chains.rows, track, word.north, end)
  spec souths = count_in(chains.rows, track, word.south, end)
  spec wests = count_in(chains.rows, track, word.west, end)
  claim path.x_after(chains.steps(track), own) == own - norths - souths - 2 * wests
  claim path.y_after(chains.steps(track), own) == souths - norths

  if end > 0 { counts_give_end(chains, track, end - 1) }
}
