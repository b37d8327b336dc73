// What the commands print. Pieces are numbered from 1, in the order of their file.
import ./cutter { Cut }
import ./inventory { Flawed }
import ./layout { Solution }
import ./necks { Finding, Neck }
import ./piece { Flaw }
import ./puzzle { Board }
import ./solver { Fault }

pub fn cut(made: Cut, seed: Int) -> Text {
  """
    cut: {pieces(made.piece_count())} from a board of {dimensions(made.grid.board())}, with seed {seed}
    outlines: about {made.steps / made.piece_count()} steps each

    """
}

pub fn solved(solution: Solution) -> Text {
  areas = solution.areas
  """
    solved: {pieces(solution.placements.size)} on a board of {dimensions(solution.board)}
    areas: {areas.smallest} to {areas.largest}, and {areas.total} in all

    """
}

pub fn places(solution: Solution) -> Text {
  var text = ""
  for index, placement in solution.placements {
    start = placement.start
    text.add("piece {index + 1}: turn {placement.turns * 90}, start at {start.x},{start.y}\n")
  }

  text
}

pub fn unsolved(board: Board, faults: [Fault]) -> Text {
  var text = "not solved\n"
  for fault in faults { text.add("{describe(board, fault)}\n") }
  text
}

// The findings are in order, narrowest first.
pub fn narrowest_neck(findings: [Finding]) -> Text {
  finding = findings.first() else return "narrowest neck: none\n"
  "narrowest neck: {width(finding.neck)} on piece {finding.piece + 1}\n"
}

pub fn necks_under(limit: Int, listed: [Finding], piece_count: Int) -> Text {
  var text = "pieces under {limit}: {listed.size} of {piece_count}\n"
  for finding in listed {
    neck = finding.neck
    text.add("piece {finding.piece + 1}: {width(neck)} from point {neck.first} to {neck.second}\n")
  }

  text
}

pub fn unmeasured(all: [Flawed]) -> Text {
  var text = "not measured\n"
  for flawed in all { text.add("{describe_flaw(flawed.piece, flawed.flaw)}\n") }
  text
}

pub fn wrong_area(board: Board, covered: i128) -> Text {
  "the pieces' areas add up to {covered}, but the board's is {board.area()}"
}

// It's rounded down to one decimal.
fn width(neck: Neck) -> Text {
  tenths = (100 * neck.width_squared).isqrt()
  "{tenths / 10}.{tenths % 10}"
}

fn describe(board: Board, fault: Fault) -> Text {
  match fault {
    :flawed(index, flaw) => describe_flaw(index, flaw)
    :wrong_area(covered) => wrong_area(board, covered)
    :twin_edges(index, twin) => "piece {index + 1}: an edge is the same as one on piece {twin + 1}"
    :no_mate(index) => "piece {index + 1}: an edge has no mate"
    :detached(index) => "piece {index + 1}: nothing joins it to piece 1"
    :misfit(index) => "piece {index + 1}: it doesn't fit where its mates put it"
  }
}

fn describe_flaw(index: Int, flaw: Flaw) -> Text { "piece {index + 1}: its outline {flaw.message}" }

fn pieces(count: Int) -> Text { count.with_noun("piece", "pieces") }

fn dimensions(board: Board) -> Text { "{board.width} by {board.height}" }
