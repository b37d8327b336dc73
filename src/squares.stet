// Examines a bundle of outlines, and finds those that are square: with four corners, and tame edges
// of one span between them. They're pieces, and what Piece.of would say of them is found here.
import ./bundle { Bundle, Counts, TrackSet, no_words, tracks, zeros }
import ./piece { edges_per_piece }
import ./survey
import ./word { lanes, shoulder }

// Only the tracks in `found` mean anything in the other fields.
pub data Squares {
  found: TrackSet,
  spans: Counts,
  areas: [i32; tracks],
  // The steps from each outline's start to its first corner, and then that edge's first step.
  leads: Bundle,
  // Each edge's key, in clockwise order from the first corner.
  keys: List<Bundle>,
}

pub simd fn of(outlines: Bundle) -> Squares {
  // An outline may start anywhere, so a corner or an edge can span its start. Any corner is in one
  // piece on a lap that goes a little further.
  laps = outlines.joined(outlines.slice(zeros, [i16(2 * shoulder - 1); tracks]))
  (has_four, corners) = find_corners(laps, outlines.sizes)

  var ends = zeros, starts = zeros
  for track in 0..tracks {
    starts[track] = if bundle.has(has_four, track) { shoulder } else { 0 }
    ends[track] = if bundle.has(has_four, track) { outlines.sizes[track] + shoulder } else { 0 }
  }

  var keys = List<Bundle>()
  for side in 0..edges_per_piece - 1 {
    keys.push(laps.slice(corners[side], corners[side + 1]).key())
  }

  keys.push(laps.slice(corners[3], ends).joined(laps.slice(starts, corners[0])).key())

  var found = has_four, spans = zeros, areas = [i32(0); tracks]
  for side, key in keys {
    edges = survey.of(key)
    if side == 0 { spans = edges.spans }
    found &= bundle.tracks_where(track => (edges.spans[track] == spans[track]) & (spans[track] > 0))
    for track in 0..tracks { areas[track] += edges.areas[track] }
  }

  for track in 0..tracks { areas[track] += i32(spans[track]) * spans[track] }
  leads = laps.slice(zeros, bundle.plus(corners[0], [1; tracks]))
  Squares { found, spans, areas, leads, keys }
}

// Returns the tracks that have four corners, each in a word of its own, and the position of the
// first step after each corner. That's 0 in the other tracks.
inline fn find_corners(laps: Bundle, sizes: Counts) -> (TrackSet, [Counts; edges_per_piece]) {
  // The last four positions, 16 bits each, and any sign that there are others.
  var positions = no_words, others = no_words
  for index, row in laps.rows {
    next_row = bundle.row_at(laps.rows, index + 1)
    before = i16(index * lanes)
    for track in 0..tracks {
      straddling = word.spanning(row[track], next_row[track], lanes / 2)
      all_starts = word.corner_starts(row[track]) | (word.corner_starts(straddling) <<% lanes)
      starts = bundle.kept(all_starts, Int(sizes[track]) - before)
      position = u64.wrap(Int(before) + shoulder + (starts -% 1).count_ones() / 2)
      others[track] |= if starts == 0 {
        0
      } else {
        (positions[track] >> 48) | (starts & (starts -% 1))
      }

      positions[track] = if starts == 0 {
        positions[track]
      } else {
        (positions[track] <<% 16) | position
      }
    }
  }

  has_four = bundle.tracks_where(track => (others[track] == 0) & (positions[track] >> 48 != 0))
  var corners = [zeros; edges_per_piece]
  for side in 0..edges_per_piece {
    for track in 0..tracks {
      position = i16.wrap(positions[track] >> (48 - 16 * side))
      corners[side][track] = if bundle.has(has_four, track) { position } else { 0 }
    }
  }

  (has_four, corners)
}
