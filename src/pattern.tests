import ./plain { chain_of, pack, random_steps }
import ./word { Turns }

test "an edge and its mate are the two sides of one pattern" (size: u8, seed: Int, turns: Turns) {
  edge = pack(random_steps(size, seed))
  (own, mate) = (of(edge), of(edge.backwards().turned(turns)))
  expect own.words == mate.words and own.hash == mate.hash
  expect seal.unsealed(own.words) == if own.side is :back { edge.mate_key() } else { edge.key() }
  expect (own.side == mate.side) == (own.side is :both)
  expect (own.side is :both) == (edge.key() == edge.mate_key())
}

test "a bundle's patterns are those of its edges" (sizes: [u8; 6], seed: Int) {
  // The last two first differ from their mates in no word, and in their second.
  keys = sizes.map(size => pack(random_steps(size, seed)).key())
    + [chain_of("EESEE")]
    + [chain_of("E".repeat(40) + "NS" + "E".repeat(45))]
  patterns = of_keys(Bundle.of(keys))
  for track, key in keys {
    expected = of(key)
    expect seal.unsealed(patterns.rows.map(row => row[track])) == seal.unsealed(expected.words)
    expect (patterns.hashes[track], patterns.side(track)) == (expected.hash, expected.side)
  }
}
