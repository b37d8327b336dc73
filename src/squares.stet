// Examines a bundle of outlines, and finds those that are square: with four corners, and tame edges
// of one span between them. They're pieces, and what Piece.of would say of them is found here.
import ./bundle { Bundle, Counts, TrackSet, tracks, zeros }
import ./path
import ./piece { edges_per_piece }
import ./split
import ./survey
import ./word { Step, lanes, shoulder }

part proofs/corners, proofs/squares

// Only the tracks in `found` mean anything in the other fields.
pub data Squares {
  found: TrackSet,
  spans: Counts,
  areas: [i32; tracks],
  // Where each outline's first corner is, measured from its start, and which way it heads from
  // there.
  xs: Counts,
  ys: Counts,
  headings: [Step; tracks],
  // Each edge's key, in clockwise order from the first corner.
  keys: List<Bundle>,
}

// It has four corners, and a tame edge of this span from each to the next.
pub spec fn is_square(outline: [Step], span: Int) -> Bool {
  split.corners(outline).size == edges_per_piece and every side in 0..edges_per_piece {
    survey.is_tame(path.key(split.edge(outline, side)), span)
  }
}

// One track says what walking this outline step by step would.
pub spec fn Squares.describes(self, track: Int, outline: [Step]) -> Bool {
  require 0 <= track < tracks

  split.is_piece(outline)
    and is_square(outline, @spans[track])
    and @areas[track] == path.area(outline)
    and @xs[track] == split.x(outline, 0)
    and @ys[track] == split.y(outline, 0)
    and @headings[track] == split.heading(outline, 0)
    and @keys.size == edges_per_piece
    and every side, keys in @keys { keys.steps(track) == path.key(split.edge(outline, side)) }
}

pub simd fn of(outlines: Bundle) -> Squares {
  claim result.keys.size == edges_per_piece
  claim every track in 0..tracks {
    if bundle.has(result.found, track) { result.describes(track, outlines.steps(track)) }
  }

  Sides { has_four, xs, ys, headings, keys } = Sides.of(outlines)
  var found = has_four, spans = zeros, areas = [i32(0); tracks]
  for side, key in keys {
    invariant every track in 0..tracks {
      if bundle.has(found, track) {
        bundle.has(has_four, track)
          and areas[track] == area_of_edges(outlines.steps(track), side)
          and every done in 0..side { survey.is_tame(keys[done].steps(track), spans[track]) }
      }
    }

    edges = survey.of(key)
    if side == 0 { spans = edges.spans }
    found = narrowed(found, track => (edges.spans[track] == spans[track]) & (spans[track] > 0))
    for track in 0..tracks { areas[track] += edges.areas[track] }
  }

  for track in 0..tracks { areas[track] += i32(spans[track]) * spans[track] }
  prove every track in 0..tracks {
    spec outline = outlines.steps(track)
    if bundle.has(found, track) {
      is_square(outline, spans[track])
        and path.closes(outline)
        and not path.meets_itself(outline)
        and areas[track] == path.area(outline)
    }
  } by {
    square_has_area(outlines.steps(track), spans[track])
    square_keeps_apart(outlines.steps(track), spans[track])
  }

  found = narrowed(found, track => areas[track] > 0)
  Squares { found, spans, areas, xs, ys, headings, keys }
}

inline fn narrowed(set: TrackSet, is_kept: fn(Int) -> Bool) -> TrackSet {
  kept = bundle.tracks_where(is_kept)
  set & kept
}

// Outlines that have been split at their corners. The other fields are as in `Squares`, for the
// tracks in `has_four`.
data Sides {
  has_four: TrackSet,
  xs: Counts,
  ys: Counts,
  headings: [Step; tracks],
  keys: List<Bundle>,
}

inline fn Sides.of(outlines: Bundle) -> Sides {
  claim result.keys.size == edges_per_piece
  claim every track in 0..tracks {
    spec outline = outlines.steps(track)
    if bundle.has(result.has_four, track) {
      split.corners(outline).size == edges_per_piece
        and result.xs[track] == split.x(outline, 0)
        and result.ys[track] == split.y(outline, 0)
        and result.headings[track] == split.heading(outline, 0)
        and every side, keys in result.keys {
          keys.steps(track) == path.key(split.edge(outline, side))
        }
    }
  }

  // An outline may start anywhere, so a corner or an edge can span its start. Any corner is in one
  // piece on a lap that goes a little further.
  laps = outlines.joined(outlines.slice(zeros, [i16(overlap); tracks]))
  prove every track in 0..tracks { is_lap_of(laps, outlines, track) }
  (has_four, corners) = find_corners(laps, outlines.sizes)

  var ends = zeros, starts = zeros
  for track in 0..tracks {
    starts[track] = if bundle.has(has_four, track) { shoulder } else { 0 }
    ends[track] = if bundle.has(has_four, track) { outlines.sizes[track] + shoulder } else { 0 }
  }

  first_edges = laps.slice(corners[0], corners[1])
  first_words = bundle.row_at(first_edges.rows, 0)
  var headings: [Step; tracks] = [0; tracks]
  for track in 0..tracks { headings[track] = word.step_at(first_words[track], 0) }

  prove every track in 0..tracks {
    if bundle.has(has_four, track) {
      splits_at(
        outlines.steps(track),
        laps.steps(track),
        corners[0][track],
        corners[1][track],
        corners[2][track],
        corners[3][track],
      )
    }
  } by {
    found_corners_split(laps, outlines, track, corners)
  }

  prove every track in 0..tracks {
    if bundle.has(has_four, track) { headings[track] == first_edges.steps(track)[0] }
  }

  var keys: List<Bundle> = [first_edges.key()]
  keys.push(laps.slice(corners[1], corners[2]).key())
  keys.push(laps.slice(corners[2], corners[3]).key())
  keys.push(laps.slice(corners[3], ends).joined(laps.slice(starts, corners[0])).key())
  (xs, ys) = ends_of(laps.slice(zeros, corners[0]))
  Sides { has_four, xs, ys, headings, keys }
}

const overlap = 2 * shoulder - 1

// Returns the tracks that have four corners, each in a word of its own, and the position of the
// first step after each corner. That's 0 in the other tracks.
inline fn find_corners(laps: Bundle, sizes: Counts) -> (TrackSet, [Counts; edges_per_piece]) {
  proved require every track in 0..tracks { sizes[track] <= laps.sizes[track] }
  claim every track in 0..tracks {
    if bundle.has(result.0, track) {
      are_last_corners(result.1, track, edges_per_piece, laps.rows, sizes[track])
    } else {
      every side in 0..edges_per_piece { result.1[side][track] == 0 }
    }
  }

  var corners = [zeros; edges_per_piece], counts = zeros
  for index, row in laps.rows {
    invariant every track in 0..tracks {
      counts[track] > edges_per_piece
        or are_last_corners(
          corners,
          track,
          counts[track],
          laps.rows,
          min(sizes[track], index * lanes),
        )
    }

    next_row = bundle.row_at(laps.rows, index + 1)
    before = i16(index * lanes)

    var starts = [u32(0); tracks]
    for track in 0..tracks {
      starts[track] = corner_bits(row[track], next_row[track], Int(sizes[track]) - before)
    }

    var found = zeros, positions = zeros
    for track in 0..tracks {
      (found[track], positions[track]) = lone_corner(starts[track])
    }

    spec earlier = corners
    spec earlier_counts = counts
    for track in 0..tracks {
      invariant every other in 0..tracks {
        counts[other] == earlier_counts[other] + if other < track { found[other] } else { 0 }
      }

      invariant every other in 0..tracks {
        is_shifted(
          corners,
          earlier,
          other,
          other < track and found[other] != 0,
          before + positions[other],
        )
      }

      counts[track] += found[track]
      for side in 0..edges_per_piece {
        later = if side + 1 < edges_per_piece {
          corners[side + 1][track]
        } else {
          before + positions[track]
        }

        corners[side][track] = if found[track] == 0 { corners[side][track] } else { later }
      }
    }

    prove every track in 0..tracks {
      counts[track] > edges_per_piece
        or are_last_corners(
          corners,
          track,
          counts[track],
          laps.rows,
          min(sizes[track], (index + 1) * lanes),
        )
    } by {
      row_has_corners(laps.rows, track, index, sizes[track], starts[track])
      one_more_row(
        corners,
        earlier,
        track,
        earlier_counts[track],
        laps.rows,
        index,
        sizes[track],
        found[track],
        positions[track],
      )
    }
  }

  has_four = bundle.tracks_where(track => counts[track] == edges_per_piece)
  (
    has_four,
    [
      if_four(corners[0], counts),
      if_four(corners[1], counts),
      if_four(corners[2], counts),
      if_four(corners[3], counts),
    ],
  )
}

// Clears the tracks whose count isn't four.
inline fn if_four(values: Counts, counts: Counts) -> Counts {
  claim every track in 0..tracks {
    result[track] == if counts[track] == edges_per_piece { values[track] } else { 0 }
  }

  var kept = zeros
  for track in 0..tracks {
    kept[track] = if counts[track] == edges_per_piece { values[track] } else { 0 }
  }

  kept
}

// Returns a bit for each corner that begins in the first `count` lanes of a word. Bit 2n is for
// lane n, and bit 2n + 1 for lane n + 16.
inline fn corner_bits(steps: u64, next: u64, count: Int) -> u32 {
  claim every lane in 0..32 {
    has_lane(result, lane)
      == (lane < count and word.begins_corner(word.spanning(steps, next, lane), 0))
  } by bits

  straddling = word.spanning(steps, next, lanes / 2)
  all_starts = word.corner_starts(steps) | (word.corner_starts(straddling) <<% lanes)
  in_lap = bundle.kept(all_starts, count)
  u32.wrap(in_lap | (in_lap >> (lanes - 1)))
}

// Returns how many corners some bits stand for, and the position in their word of a lone one.
inline fn lone_corner(starts: u32) -> (i16, i16) {
  claim result.0 == 0 or result.0 == 1 or result.0 == too_many by bits
  claim shoulder <= result.1 < shoulder + lanes by bits
  claim every lane in 0..32 {
    result.0 == too_many
      or has_lane(starts, lane) == (result.0 == 1 and lane + shoulder == result.1)
  } by bits

  bit = (starts >> 1).bit_width()
  found: i16 = if starts == 0 { 0 } else if starts == u32(1) << bit { 1 } else { too_many }
  (found, i16(bit / 2 + bit % 2 * lanes / 2 + shoulder))
}

// Two corners in one word count as this many.
const too_many = edges_per_piece + 1

// Returns where each chain ends, by counting its steps of each kind a word at a time.
inline fn ends_of(chains: Bundle) -> (Counts, Counts) {
  claim every track in 0..tracks {
    result.0[track] == path.x_after(chains.steps(track), chains.sizes[track])
      and result.1[track] == path.y_after(chains.steps(track), chains.sizes[track])
  } by {
    counts_give_end(chains, track, chains.rows.size * lanes)
  }

  var norths = zeros, souths = zeros, wests = zeros
  for index, row in chains.rows {
    for track in 0..tracks {
      invariant every other in 0..tracks {
        are_counted(
          chains.rows,
          other,
          (index + Int(other < track)) * lanes,
          norths[other],
          souths[other],
          wests[other],
        )
      }

      proof word_is_counted(chains.rows, track, index, word.north, lanes)
      proof word_is_counted(chains.rows, track, index, word.south, lanes)
      proof word_is_counted(chains.rows, track, index, word.west, lanes)
      norths[track] += count_steps(row[track], word.north)
      souths[track] += count_steps(row[track], word.south)
      wests[track] += count_steps(row[track], word.west)
    }
  }

  easts = bundle.minus(chains.sizes, bundle.plus(bundle.plus(norths, souths), wests))
  (bundle.minus(easts, wests), bundle.minus(souths, norths))
}

// Counts the lanes that have this step.
inline fn count_steps(steps: u64, step: Step) -> i16 {
  ones = word.equal_lanes(steps, word.repeated(step))
  i16(u32.wrap(ones | (ones >> (lanes - 1))).count_ones())
}
