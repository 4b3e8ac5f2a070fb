fn is_in_box(corner: Point, point: Point) -> Bool {
  0 <= point.x - corner.x <= box_width and 0 <= point.y - corner.y <= box_height
}

test "boxes fit without overlapping, and a wire touches only its own two" (
  picks: List<(u8?, u8?)>,
) {
  var nodes: List<Node> = [Node { id: 0, inputs: [] }]
  for (a, b) in picks {
    id = nodes.size
    nodes.push(Node { id, inputs: [a, b].filter_map(pick => pick.map(it => Int(it) % id)) })
  }

  Diagram { width, height, corners, wires } = arrange(nodes)
  for corner in corners {
    expect 0 <= corner.x <= width - box_width and -height / 2 <= corner.y <= height / 2 - box_height
    expect corners.count(other => is_in_box(other, corner)) == 1
  }

  expect wires.size == nodes.sum(node => node.inputs.size)
  for wire in wires {
    touched = corners.filter(corner => wire.points.any(point => is_in_box(corner, point)))
    expect touched == [corners[wire.from], corners[wire.to]] and touched[0].x < touched[1].x
  }
}
