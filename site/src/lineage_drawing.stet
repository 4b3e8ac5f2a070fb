// Draws a result among those that fed it and those that were built on it.
import extra/zoomable { Zoomable }
import ../../share/diagram { Node, Point, Wire, arrange, box_height, box_width }
import ../../src/lineage { Lineage, Relative }
import ../../src/records { ResultNumber }

const margin = 36

// A narrower diagram is padded to this, so that its boxes aren't blown up to fill the frame.
const least_width = 960

pub view LineageDrawing(lineage: Lineage, focus: ResultNumber) {
  live drawn = arrange(lineage.relatives.map(node_for))
  live width = max(least_width, @drawn.width + 2 * margin)
  live height = @drawn.height + 2 * margin
  live suspects =
    lineage.relatives.filter(it => it.summary.is_suspect).map(it => Int(it.summary.number))

  <div class="dark sky">
    <Zoomable label="Lineage of R{focus}">
      <svg viewBox="{(@drawn.width - @width) / 2} {-@height / 2} {@width} {@height}">
        for wire in @drawn.wires key (wire.from, wire.to) {
          <path class="wire" class.tainted={@suspects.has(wire.from)} d={path_of(wire)}/>
        }
        for i, relative in lineage.relatives key relative.summary.number {
          corner = @drawn.corners.get(i) else continue
          <foreignObject x={corner.x} y={corner.y} width={box_width} height={box_height}>
            <RelativeBox relative={relative} is_focus={relative.summary.number == focus}/>
          </foreignObject>
        }
      </svg>
    </Zoomable>
  </div>
  <small class="muted">
    "Inputs are on the left. Red carries suspicion, and a dashed result is no longer in use."
    if lineage.left_out > 0 {
      " This leaves out {lineage.left_out.with_noun("other result", "other results")}."
    }
  </small>
}

view RelativeBox(relative: Relative, is_focus: Bool) {
  live shown = relative.summary

  <a
    class="relative"
    class.tainted={@shown.is_suspect}
    class.gone={@shown.status is :replaced | :retired}
    aria-current={if is_focus { "page" }}
    href="/results/{@shown.number}"
    title="{@shown.title}, by {@shown.author} ({@shown.status.name})"
  >
    <span class="top">
      <span class="id">"R{@shown.number}"</span>
      "{@shown.version}"
      if not relative.defects.is_empty() { <b>{relative.defects.map(it => "D{it}").join(" ")}</b> }
    </span>
    <span class="title">{@shown.title}</span>
  </a>
}

fn node_for(relative: Relative) -> Node {
  Node { id: Int(relative.summary.number), inputs: relative.inputs.map(input => Int(input)) }
}

// Joins the points by curves that leave and arrive level, and ends with an arrowhead.
fn path_of(wire: Wire) -> Text {
  var path = "M{wire.points[0].x} {wire.points[0].y}"
  for i in 1..wire.points.size {
    (from, to) = (wire.points[i - 1], wire.points[i])
    halfway = (from.x + to.x) / 2
    path.add(" C{halfway} {from.y} {halfway} {to.y} {to.x} {to.y}")
  }

  "{path} m-5 -4 l5 4 l-5 4"
}
