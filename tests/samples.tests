// Maps, plans and shorthand that several tests share.
import parcels { Ditch, Edge, EdgeLimit, Field, ParcelMap, Plan, Run, max_edges }
import ./plane { points }

// The corners of a square, counterclockwise from its southwest one.
pub fn square(x: Int, y: Int, size: Int) -> List<(Int, Int)> {
  [(x, y), (x + size, y), (x + size, y + size), (x, y + size)]
}

pub fn plan_of(outlines: [List<(Int, Int)>], runs: [Run] = []) -> Plan {
  Plan { parcels: outlines.map(corners => points(corners)), runs }
}

pub fn run(ditch: u32, path: [(Int, Int)]) -> Run {
  Run { ditch: Ditch(ditch), path: points(path) }
}

// A map of one square field, whose southwest corner is (0, 0).
pub fn square_map(size: Int, edge_limit: EdgeLimit = max_edges) -> ParcelMap {
  ParcelMap(points(square(0, 0, size)), edge_limit)
}

// A map, its west and east fields, and the slanted fence that runs north between them.
pub fn two_fields(
  runs: [Run] = [],
  edge_limit: EdgeLimit = max_edges,
) -> (ParcelMap, Field, Field, Edge) {
  west = [(0, 0), (10, 0), (13, 10), (0, 10)]
  east = [(10, 0), (20, 0), (20, 10), (13, 10)]
  (map, fields) = ParcelMap.load(plan_of([west, east], runs), edge_limit)
  fence = edge_between(map, (10, 0), (13, 10))
  (map, fields[0], fields[1], fence)
}

// Square fields that are two units wide. `cells[column][row]` counts from the southwest.
pub fn grid(size: Int) -> (ParcelMap, List<List<Field>>) {
  var map = square_map(size * 2)
  var cells: List<List<Field>> = [map.fields()]
  for x in 1..size {
    cells.push([map.split(cells[x - 1][0], points([(x * 2, 0), (x * 2, size * 2)]))])
  }

  for x in 0..size {
    for y in 1..size {
      cells[x].push(map.split(cells[x][y - 1], points([(x * 2 + 2, y * 2), (x * 2, y * 2)])))
    }
  }

  (map, cells)
}

// The boundary that runs from one point to another.
pub fn edge_between(map: ParcelMap, start: (Int, Int), end: (Int, Int)) -> Edge {
  for edge in map.boundaries() {
    boundary = map.boundary(edge)
    if points([start, end]) == [boundary.from, boundary.to] { return edge }
    if points([end, start]) == [boundary.from, boundary.to] { return edge.reversed() }
  }

  panic("there's no such boundary")
}

// A field's corners, counterclockwise from the lowest of its westernmost.
pub fn outline(map: ParcelMap, field: Field) -> List<(Int, Int)> {
  corners = map.corners(field).map(corner => (Int(corner.x), Int(corner.y)))
  start = corners.find_min_by(corner => corner) else panic("a field has corners")
  corners[start..] + corners[..start]
}

pub fn twice_areas(map: ParcelMap, fields: [Field]) -> List<i128> {
  fields.map(field => map.twice_area(field))
}
