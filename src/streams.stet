// A random generator for each track of a bundle. Each gives the numbers of a `random.stream`, which
// is xoshiro256** seeded by SplitMix64 (prng.di.unimi.it).
import ./bundle { TrackSet, Words, no_words, tracks }

pub type Streams { state: [Words; 4] = [no_words; 4] }

pub type Floats = [F64; tracks]

pub fn Streams.new() -> Streams { Streams {} }

// Puts each of the chosen tracks at the start of `random.stream(seed, indexes[track])`.
pub inline fn Streams.restart(edit self, chosen: TrackSet, seed: u64, indexes: Words) {
  for part in 0..4 {
    for track in 0..tracks {
      count = (indexes[track] <<% 2) +% u64(part + 1)
      fresh = mixed(seed +% count *% 0x9e37_79b9_7f4a_7c15)
      @state[part][track] = if bundle.has(chosen, track) { fresh } else { @state[part][track] }
    }
  }
}

inline fn mixed(bits: u64) -> u64 {
  first = (bits ^ (bits >> 30)) *% 0xbf58_476d_1ce4_e5b9
  second = (first ^ (first >> 27)) *% 0x94d0_49bb_1331_11eb
  second ^ (second >> 31)
}

// Fills each row with the next `float()` of every track.
pub inline fn Streams.fill(edit self, edit rows: [Floats]) {
  var a = @state[0], b = @state[1], c = @state[2], d = @state[3]
  for edit row in rows {
    for track in 0..tracks {
      bits = (b[track] *% 5).rotate_left(7) *% 9
      row[track] = F64(Int(bits >> 11)) * (1.0 / F64(1 << 53))

      (c_a, d_b) = (c[track] ^ a[track], d[track] ^ b[track])
      (a[track], b[track], c[track], d[track]) =
        (a[track] ^ d_b, b[track] ^ c_a, c_a ^ (b[track] <<% 17), d_b.rotate_left(45))
    }
  }

  @state = [a, b, c, d]
}
