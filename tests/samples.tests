// Maps and shorthand that several tests share.
import parcels { Edge, ParcelMap }
import ./plane { points }

pub fn square(size: Int) -> ParcelMap {
  ParcelMap(points([(0, 0), (size, 0), (size, size), (0, size)]))
}

// The boundary that runs from one point to another.
pub fn edge_between(map: ParcelMap, start: (Int, Int), end: (Int, Int)) -> Edge {
  for edge in map.boundaries() {
    boundary = map.boundary(edge)
    if points([start, end]) == [boundary.from, boundary.to] { return edge }
    if points([end, start]) == [boundary.from, boundary.to] { return edge.reversed() }
  }

  panic("there's no such boundary")
}
