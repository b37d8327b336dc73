// Draws a solution as vector outlines. Only numbers go into the markup, so nothing needs escaping.
import ./chain { Chain }
import ./layout { Solution }

const fills: List<Text> = [
  "#f2c48d", "#e8998d", "#a8c9a1", "#9bbfd9", "#c7aed4", "#f0e29a", "#8fcfc9",
]

// The path command for each step, which is followed by a distance.
const commands: List<Text> = ["h", "v", "h-", "v-"]

pub fn draw(solution: Solution, outlines: [Chain]) -> Text {
  board = solution.board
  line_width = max(outlines[0].size / 400, 1)
  view =
    "-{line_width} -{line_width} {board.width + 2 * line_width} {board.height + 2 * line_width}"

  var svg = "<svg xmlns='http://www.w3.org/2000/svg' viewBox='{view}'"
  svg.add(" stroke='#332b25' stroke-width='{line_width}' stroke-linejoin='round'>\n")
  for index, placement in solution.placements {
    svg.add("<path fill='{fills[index % fills.size]}' d='M{placement.start.x} {placement.start.y}")
    add_runs(edit svg, outlines[index].turned(placement.turns))
    svg.add("z'><title>piece {index + 1}</title></path>\n")
  }

  svg.add("</svg>\n")
  svg
}

// Adds one command for each straight run of steps.
fn add_runs(edit svg: Text, chain: Chain) {
  var start = 0
  for end in 1..=chain.size {
    if end < chain.size and chain.step(end) == chain.step(start) { continue }
    svg.add("{commands[chain.step(start)]}{end - start}")
    start = end
  }
}
