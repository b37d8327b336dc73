// Draws many edges, a bundle at a time.
import random
import ./bundle { Bundle, TrackSet, no_words, tracks }
import ./chain { Chain }
import ./knob { Design, Span, chances_per_edge }
import ./seal
import ./shelf { Shelf }
import ./streams { Streams }
import ./survey
import ./tracer
import ./word { shoulder }

// Returns what `knob.draw` would for each of `count` streams of the seed, from `first` on.
pub fn draw(seed: u64, first: Size, count: Size, design: Design) -> Shelf {
  claim result.size == count

  var edges = Shelf.new(count)
  if design.span > survey.max_span {
    for at in 0..count { edges.put(at, draw_alone(seed, first + at, design)) }

    return edges
  }

  // Each track tries drafts for one edge until one is usable, and then moves on to another edge.
  var streams = Streams.new(), indexes = no_words, next = first, busy: TrackSet = 0
  loop {
    var starting: TrackSet = 0
    bundle.each_track(~busy, track => {
      if next == first + count { return }
      indexes[track] = u64(next)
      next += 1
      starting |= u32(1) << track
    })

    busy |= starting
    if busy == 0 { return edges }
    traced = trace_next(edit streams, starting, seed, indexes, design.span)
    var verdict = judge(traced, design.span)

    // Sturdiness is judged a chain at a time, which would slow down a cut that doesn't ask for it.
    if design.least_neck is not none { verdict.refuse_fragile(traced, design) }
    sizes = copy traced.sizes
    rows = seal.sealed_rows(traced)
    bundle.each_track(busy & verdict.usable, track => {
      edges.put_track(Int(indexes[track]) - first, rows, track, sizes[track])
    })

    bundle.each_track(busy & ~(verdict.usable | verdict.unusable), track => {
      edges.put(Int(indexes[track]) - first, draw_alone(seed, Int(indexes[track]), design))
    })

    busy &= verdict.unusable
  }
}

fn draw_alone(seed: u64, index: Int, design: Design) -> Chain {
  var rng = random.stream(seed, index)
  knob.draw(edit rng, design)
}

simd fn trace_next(
  edit streams: Streams,
  starting: TrackSet,
  seed: u64,
  indexes: bundle.Words,
  span: Span,
) -> Bundle {
  var chances = [[0.0; tracks]; chances_per_edge]
  streams.restart(starting, seed, indexes)
  streams.fill(edit chances)
  tracer.trace(chances, span)
}

// What `knob.is_usable` would say. A track that's in neither set is left for it to decide.
data Verdict { usable: TrackSet, unusable: TrackSet }

fn Verdict.refuse_fragile(edit self, edges: Bundle, design: Design) {
  var fragile: TrackSet = 0
  bundle.each_track(@usable, track => {
    if not design.allows(edges.chain(track)) { fragile |= u32(1) << track }
  })

  @usable &= ~fragile
  @unusable |= fragile
}

simd fn judge(edges: Bundle, span: Span) -> Verdict {
  // The spare lanes look like steps east, so they make no bend after a shoulder.
  var faults = no_words
  for index, row in edges.rows {
    next_row = bundle.row_at(edges.rows, index + 1)
    for track in 0..tracks {
      straddling = word.spanning(row[track], next_row[track], word.lanes / 2)
      faults[track] |= word.bend_starts(row[track]) | word.bend_starts(straddling)
    }
  }

  // East is 0, so any other step in a shoulder is a fault.
  shoulders = [i16(shoulder); tracks]
  first_steps = bundle.row_at(edges.rows, 0)
  last_steps = edges.slice(bundle.minus(edges.sizes, shoulders), edges.sizes).rows[0]
  for track in 0..tracks {
    faults[track] |= word.first_steps(first_steps[track], shoulder) | last_steps[track]
  }

  found = survey.of(edges)
  faulty = bundle.tracks_where(track => faults[track] != 0)
  is_traced = bundle.tracks_where(track => edges.sizes[track] > 0)
  Verdict {
    usable: bundle.tracks_where(track => found.spans[track] == i16(span)) & ~faulty,
    unusable: (faulty | found.strays) & is_traced,
  }
}
