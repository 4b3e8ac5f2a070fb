// Lays out boxes from left to right, so that each is to the right of its inputs. A wire that passes
// a column gets a lane of its own there, since one behind a box would seem to be that box's.

pub const box_width = 168
pub const box_height = 64

const column_gap = 40
const lane_height = 4
const row_gap = 14

pub data Node { id: Int, inputs: List<Int> }
pub data Point { x: Int, y: Int }

// `points` has where the wire starts, each end of each lane that it takes, and where it arrives.
pub data Wire { from: Int, to: Int, points: List<Point> }

// `corners` has each box's top left corner, in the order of the nodes. The middle line is at y = 0.
pub data Diagram { width: Int, height: Int, corners: List<Point>, wires: List<Wire> }

// Each node has to come after its inputs.
pub fn arrange(nodes: [Node]) -> Diagram {
  var grid = Grid {}
  for node in nodes {
    grid.columns[node.id] = node.inputs.map(input => grid.column_of(input) + 1).max() else 0
  }

  last_column = grid.columns.values().max() else 0
  for column in 0..=last_column { grid.fill(column, nodes) }
  Diagram {
    width: left_of(last_column) + box_width,
    height: grid.height,
    corners: nodes.map(node => grid.corner(node.id)),
    wires: nodes.flat_map(node => node.inputs.map(input => grid.wire(input, node.id))),
  }
}

// `middles` has the y of each node's box or lane, by its id and the column.
type Grid { columns: Map<Int, Int> = Map(), middles: Map<(Int, Int), Int> = Map(), height: Int = 0 }

fn left_of(column: Int) -> Int { column * (box_width + column_gap) }

fn Grid.column_of(self, id: Int) -> Int { @columns.get(id) else panic("inputs come first") }

fn Grid.middle(self, id: Int, column: Int) -> Int {
  @middles.get((id, column)) else panic("columns are filled from the left")
}

fn Grid.fill(edit self, column: Int, nodes: [Node]) {
  present = nodes
    .filter(node => @column_of(node.id) == column or @passes(node.id, column, nodes))
    .sorted_by(node => @pull(node, column))
  heights =
    present.map(node => if @column_of(node.id) == column { box_height } else { lane_height })
  total = heights.sum() + row_gap * (present.size - 1)
  var top = -total / 2
  for i, node in present {
    @middles[(node.id, column)] = top + heights[i] / 2
    top += heights[i] + row_gap
  }

  @height = max(@height, total)
}

fn Grid.passes(self, id: Int, column: Int, nodes: [Node]) -> Bool {
  @column_of(id) < column
    and nodes.any(user => user.inputs.has(id) and @column_of(user.id) > column)
}

// The average height that its wires come from. Sorting a column by this avoids most crossings.
fn Grid.pull(self, node: Node, column: Int) -> Int {
  if column == 0 { return 0 }
  if @column_of(node.id) < column { return @middle(node.id, column - 1) }
  node.inputs.sum(input => @middle(input, column - 1)) / node.inputs.size
}

fn Grid.corner(self, id: Int) -> Point {
  column = @column_of(id)
  Point { x: left_of(column), y: @middle(id, column) - box_height / 2 }
}

fn Grid.wire(self, from: Int, to: Int) -> Wire {
  (first, last) = (@column_of(from), @column_of(to))
  var points = List<Point>()
  for column in first..last {
    y = @middle(from, column)
    if column > first { points.push(Point { x: left_of(column), y }) }
    points.push(Point { x: left_of(column) + box_width, y })
  }

  points.push(Point { x: left_of(last), y: @middle(to, last) })
  Wire { from, to, points }
}
