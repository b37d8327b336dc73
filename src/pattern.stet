// An edge's pattern is what it shares with its mate: the lesser of its key and its mate's key,
// sealed. One lookup of a pattern finds both an edge that fits and an edge that's alike.
import ./bundle { Bundle, TrackSet, Words, no_words, tracks }
import ./chain { Chain }
import ./seal

// An edge is its pattern's front if the pattern is its own key. An edge that fits itself is both.
pub type Side = front | back | both

pub data Pattern { words: List<u64>, hash: u64, side: Side }

pub fn of(edge: Chain) -> Pattern {
  key = edge.key()
  mate_key = edge.mate_key()
  side: Side = if key == mate_key {
    :both
  } else if key.words < mate_key.words {
    :front
  } else {
    :back
  }

  words = seal.sealed(if side is :back { mate_key } else { key })
  Pattern { hash: hash(words), words, side }
}

// Words of zeros at the end make no difference to it.
pub fn hash(words: [u64]) -> u64 {
  var sum: u64 = 0
  for index, steps in words { sum = sum +% word_hash(steps, index) }
  sum
}

inline fn word_hash(steps: u64, index: Size) -> u64 {
  mixed = (steps ^ (steps >> 29)) *% ((2 * u64(index) + 1) *% 0x9e37_79b9_7f4a_7c15)
  remixed = (mixed ^ (mixed >> 32)) *% 0xd6e8_feb8_6659_fd93
  remixed ^ (remixed >> 32)
}

// The patterns of a bundle of edges.
pub data Patterns { rows: List<Words>, hashes: Words, fronts: TrackSet, backs: TrackSet }

pub inline fn Patterns.side(self, track: Int) -> Side {
  sides: [Side; 4] = [:both, :front, :back, :both]
  sides[Int(bundle.has(@fronts, track)) + 2 * Int(bundle.has(@backs, track))]
}

// Each of the edges has to start east, so that it's its own key.
pub simd fn of_keys(keys: Bundle) -> Patterns {
  var rows = seal.sealed_rows(keys.mate_key()), hashes = no_words
  var fronts: TrackSet = 0, backs: TrackSet = 0
  for index, own in seal.sealed_rows(keys) {
    edit row = rows[index]
    undecided = ~(fronts | backs)
    fronts |= undecided & bundle.tracks_where(track => own[track] < row[track])
    backs |= undecided & bundle.tracks_where(track => own[track] > row[track])
    for track in 0..tracks {
      row[track] = if bundle.has(fronts, track) { own[track] } else { row[track] }
      hashes[track] = hashes[track] +% word_hash(row[track], index)
    }
  }

  Patterns { rows, hashes, fronts, backs }
}
