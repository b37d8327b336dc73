part of bundle

pub spec fn word_in(rows: [Words], track: Int, index: Int) -> u64 {
  require 0 <= track < tracks

  if 0 <= index < rows.size { rows[index][track] } else { 0 }
}

pub proof fn sets_combine(first: TrackSet, second: TrackSet) {
  claim every track in 0..32 {
    has(first & second, track) == (has(first, track) and has(second, track))
  } by bits

  claim every track in 0..32 {
    has(first | second, track) == (has(first, track) or has(second, track))
  } by bits

  claim every track in 0..32 {
    has(first & ~second, track) == (has(first, track) and not has(second, track))
  } by bits
}
