import random
import ./plain { pack, random_steps }

// Returns chains of mixed sizes. The tracks after the first `count` are empty.
fn random_chains(count: u8, longest: u8, seed: Int) -> List<Chain> {
  var rng = random.new(seed), chains = List<Chain>()
  for track in 0..tracks {
    size = if track <= count % tracks { rng.between(0, longest) } else { 0 }
    chains.push(pack(random_steps(size, rng.below(1 << 30))))
  }

  chains
}

fn expect_tracks(bundle: Bundle, expected: fn(Int) -> Chain) {
  expect bundle == Bundle.of(List.filled_by(tracks, expected))
}

test "a bundle gives back its chains" (count: u8, longest: u8, seed: Int) {
  chains = random_chains(count, longest, seed)
  bundle = Bundle.of(chains)
  for track, chain in chains { expect bundle.chain(track) == chain }
}

test "turning and reversing agree with single chains" (count: u8, longest: u8, seed: Int) {
  chains = random_chains(count, longest, seed)
  bundle = Bundle.of(chains)
  var turns: [Turns; tracks] = [0; tracks]
  for track, step in random_steps(tracks, seed) { turns[track] = step }

  expect_tracks(bundle.turned(turns), track => chains[track].turned(turns[track]))
  expect_tracks(bundle.backwards(), track => chains[track].backwards())
  expect_tracks(bundle.key(), track => chains[track].key())
  expect_tracks(bundle.mate_key(), track => chains[track].mate_key())
}

test "slicing and joining agree with single chains" (count: u8, longest: u8, seed: u32) {
  chains = random_chains(count, longest, seed)
  others = random_chains(count, 70, Int(seed) + 1)
  bundle = Bundle.of(chains)
  var rng = random.new(seed), starts = zeros, ends = zeros
  for track, chain in chains {
    starts[track] = i16(rng.between(0, chain.size))
    ends[track] = i16(rng.between(starts[track], chain.size))
  }

  expect_tracks(
    bundle.slice(starts, ends),
    track => chains[track].slice(starts[track], ends[track]),
  )
  expect_tracks(bundle.joined(Bundle.of(others)), track => chains[track].joined(others[track]))
  expect_tracks(bundle.restarted(starts), track => {
    chain = chains[track]
    chain.slice(starts[track], chain.size).joined(chain.slice(0, starts[track]))
  })
}

test "spurs come out as they would from a stack of steps" (count: u8, longest: u8, seed: Int) {
  ending = Chain.straight(word.east, 70)
  chains = random_chains(count, longest % 70, seed).map(chain => chain.joined(ending))
  expect_tracks(Bundle.of(chains).without_spurs(), track => {
    var kept_steps = List<word.Step>()
    for step in plain.unpack(chains[track]) {
      if kept_steps.last() == (step + 2) % 4 { _ = kept_steps.pop() } else { kept_steps.push(step) }
    }

    pack(kept_steps)
  })
}
