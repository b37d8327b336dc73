// Words for the proofs about bundles.
part of bundle

pub spec fn word_in(rows: [Words], track: Int, index: Int) -> u64 {
  require 0 <= track < tracks

  if 0 <= index < rows.size { rows[index][track] } else { 0 }
}
