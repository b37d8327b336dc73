import random
import ./streams { Streams }
import ./survey

fn expect_same_as_pen(span: Span, seed: u64, tracks_to_check: Int) {
  var streams = Streams.new(), indexes = no_words, chances = [[0.0; tracks]; chances_per_edge]
  for track in 0..tracks { indexes[track] = u64(track) }
  streams.restart(u32.max_value(), seed, indexes)
  streams.fill(edit chances)
  traced = trace(chances, span)
  for track in 0..tracks_to_check {
    var rng = random.stream(seed, track)
    expect traced.chain(track) == knob.draft(edit rng, span)
  }
}

test "each track is traced as the pen would" (extra: u8, seed: u64) {
  expect_same_as_pen(32 + Int(extra) % 40, seed, tracks)
}

// At some, such as 50, every curve has a sample that's exactly halfway between two grid points.
test "tracks are traced as the pen would at every span that's bundled" {
  set_time_limit(120s)
  for span in 32..=survey.max_span { expect_same_as_pen(span, u64(span), 4) }
}
