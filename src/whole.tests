// The program handles a puzzle a batch at a time. These give the tests all of one at once.
import ./chain { Chain }
import ./cutter { Grid }
import ./puzzle { Outlines, Puzzle }

pub fn chains_in(outlines: Outlines) -> List<Chain> {
  match outlines {
    :bundled(chains, count) => List.filled_by(count, track => chains.chain(track))
    :single(chain) => [chain]
  }
}

pub fn cut_whole(grid: Grid, seed: Int) -> Puzzle {
  made = cutter.cut(grid, seed)
  made.check()
  var all = List<Chain>()
  for batch in made.batches() {
    made.each_outlines(batch, outlines => all.append(chains_in(outlines)))
  }

  Puzzle { board: grid.board(), outlines: all }
}
