// The line that the knife follows round a pattern.
import ./geometry { Point, Rect, Segment }
import ./pattern { Pattern }

// A cutting machine does best with one unbroken line, so the panels' free edges are joined up.
pub fn contour(pattern: Pattern) -> List<Point> {
  edges = pattern.panels.flat_map(panel => free_edges(panel.outline, pattern))
  var neighbors = Map<Point, List<Point>>()
  for edge in edges {
    neighbors.get_or_insert(edge.from, []).push(edge.to)
    neighbors.get_or_insert(edge.to, []).push(edge.from)
  }

  var line: List<Point> = [edges[0].from, edges[0].to]
  for count in 2..=edges.size {
    if line[count - 1] == line[0] { panic("the pattern's edge is more than one line") }
    [a, b] = neighbors[line[count - 1]] else panic("the pattern's edge forks or breaks off")
    line.push(if a == line[count - 2] { b } else { a })
  }

  if line.pop() != edges[0].from { panic("the pattern's edge doesn't close") }
  line
}

// The edges of an outline, without the stretches that are creased.
pub fn free_edges(outline: [Point], pattern: Pattern) -> List<Segment> {
  var edges = edges_of(outline)
  for panel in pattern.panels {
    crease = panel.crease else continue
    edges = edges.flat_map(edge => without(edge, crease.line))
  }

  edges.filter(edge => edge.from != edge.to)
}

pub fn edges_of(ring: [Point]) -> List<Segment> {
  List.filled_by(ring.size, i => Segment { from: ring[i], to: ring[(i + 1) % ring.size] })
}

fn without(edge: Segment, crease: Rect) -> List<Segment> {
  span = Rect.between(edge.from, edge.to)
  if not span.is_line() or not span.contains(crease) { return [edge] }
  (whole, gap) = (span.diagonal(), crease.diagonal())
  [Segment { from: whole.from, to: gap.from }, Segment { from: gap.to, to: whole.to }]
}
