import random

test "each track has the numbers of its own stream" (seed: u64, first: u32, chosen: TrackSet) {
  var streams = Streams.new(), indexes = no_words, rows = [[0.0; tracks]; 3]
  for track in 0..tracks { indexes[track] = u64(first) + u64(track) }
  streams.restart(u32.max_value(), seed, indexes)
  streams.fill(edit rows)
  streams.restart(chosen, seed, indexes)
  streams.fill(edit rows)

  for track in 0..tracks {
    var rng = random.stream(seed, Int(first) + track)
    if not bundle.has(chosen, track) { _ = [rng.next(), rng.next(), rng.next()] }
    for row in rows { expect row[track] == rng.float() }
  }
}
