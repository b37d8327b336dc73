// Draws a solution as vector outlines. Only numbers go into the markup, so nothing needs escaping.
import ./chain { Chain }
import ./layout { Solution }
import ./necks { Finding, Neck }
import ./piece { Placement }
import ./puzzle { Board }
import ./walk

const fills: List<Text> = [
  "#f2c48d", "#e8998d", "#a8c9a1", "#9bbfd9", "#c7aed4", "#f0e29a", "#8fcfc9",
]

// The path command for each step, which is followed by a distance.
const commands: List<Text> = ["h", "v", "h-", "v-"]

pub fn draw(solution: Solution, outlines: [Chain], marked: [Finding]) -> Text {
  board = solution.board
  line_width = max(outlines[0].size / 400, 1)
  view =
    "-{line_width} -{line_width} {board.width + 2 * line_width} {board.height + 2 * line_width}"

  var svg = "<svg xmlns='http://www.w3.org/2000/svg' viewBox='{view}'"
  svg.add(" stroke='#332b25' stroke-width='{line_width}' stroke-linejoin='round'>\n")
  for index, placement in solution.placements {
    svg.add("<path fill='{fills[index % fills.size]}' d='M{placement.start.x} {placement.start.y}")
    add_runs(edit svg, outlines[index].turned(placement.turns))
    svg.add("z'><title>piece {index + 1}</title></path>\n")
  }

  ring_width = ring_width_on(board, solution.placements.size, line_width)
  for finding in marked {
    (outline, placement) = (outlines[finding.piece], solution.placements[finding.piece])
    svg.add(mark(finding.neck, outline, placement, ring_width))
  }

  svg.add("</svg>\n")
  svg
}

// A ring grows with the board, so that it shows when all of that is in view, but never so far that
// it hides the pieces around its own.
fn ring_width_on(board: Board, piece_count: Int, line_width: Int) -> Int {
  visible = max(max(board.width, board.height) / 400, line_width)
  piece_side = (board.area() / piece_count).isqrt()
  min(visible, max(piece_side / 10, 1))
}

// Returns a line across a neck, and a ring round it.
fn mark(neck: Neck, outline: Chain, placement: Placement, ring_width: Int) -> Text {
  from = placement.locate(walk.measure(outline.slice(0, neck.first)).end)
  to = placement.locate(walk.measure(outline.slice(0, neck.second)).end)
  (x, y) = (F64(from.x + to.x) / 2.0, F64(from.y + to.y) / 2.0)
  radius = neck.width_squared.isqrt() + 4 * ring_width
  """
    <line x1='{from.x}' y1='{from.y}' x2='{to.x}' y2='{to.y}' stroke='red'/>
    <circle cx='{x}' cy='{y}' r='{radius}' fill='none' stroke='red' stroke-width='{ring_width}'/>

    """
}

// Adds one command for each straight run of steps.
fn add_runs(edit svg: Text, chain: Chain) {
  var start = 0
  for end in 1..=chain.size {
    if end < chain.size and chain.step(end) == chain.step(start) { continue }
    svg.add("{commands[chain.step(start)]}{end - start}")
    start = end
  }
}
