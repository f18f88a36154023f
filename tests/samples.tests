// Maps and shorthand that several tests share.
import parcels { Edge, Field, ParcelMap, Plan }
import ./plane { points }

pub fn square(size: Int) -> ParcelMap {
  ParcelMap(points([(0, 0), (size, 0), (size, size), (0, size)]))
}

pub fn plan_of(outlines: [List<(Int, Int)>]) -> Plan {
  Plan { parcels: outlines.map(corners => points(corners)), runs: [] }
}

// The boundary that runs from one point to another.
pub fn edge_between(map: ParcelMap, start: (Int, Int), end: (Int, Int)) -> Edge {
  for edge in map.boundaries() {
    boundary = map.boundary(edge)
    if points([start, end]) == [boundary.from, boundary.to] { return edge }
    if points([end, start]) == [boundary.from, boundary.to] { return edge.reversed() }
  }

  panic("there's no such boundary")
}

// A field's corners, counterclockwise from the lowest of its westernmost.
pub fn outline(map: ParcelMap, field: Field) -> List<(Int, Int)> {
  corners = map.corners(field).map(corner => (Int(corner.x), Int(corner.y)))
  start = corners.find_min_by(corner => corner) else panic("a field has corners")
  corners[start..] + corners[..start]
}

// Square fields that are two units wide. `cells[column][row]` counts from the southwest.
pub fn grid(size: Int) -> (ParcelMap, List<List<Field>>) {
  var map = square(size * 2)
  var cells: List<List<Field>> = [map.fields()]
  for x in 1..size {
    cells.push([map.split(cells[x - 1][0], points([(x * 2, 0), (x * 2, size * 2)]))])
  }

  for x in 0..size {
    for y in 1..size {
      cells[x].push(map.split(cells[x][y - 1], points([(x * 2 + 2, y * 2), (x * 2, y * 2)])))
    }
  }

  (map, cells)
}
