// The plain version of a parcel map. A field is the unordered steps of its border, and every
// question is answered by looking through all of them. It uses the map's handles only as names.
import parcels { Ditch, Field, Point, Segment }
import ./plane { Step }

pub data PlainMap {
  fields: Map<Field, List<Step>>,
  junctions: Set<Point>,
  ditches: Map<Step, Ditch> = Map(),
}

// Every step of every border, in both directions.
fn PlainMap.steps(self) -> List<Step> {
  inner = @fields.values().flat_map(ring => copy ring)
  Set.of(inner + inner.map(step => step.reversed())).keys()
}

// Every straight line from a junction to the next one, in both directions.
pub fn PlainMap.boundaries(self) -> List<Segment> {
  @steps().filter(step => @junctions.has(step.from)).map(step => {
    var last = step
    while not @junctions.has(last.to) { last = last.continued() }
    Segment { from: step.from, to: last.to }
  })
}

// Whether all that a junction does is break a straight line.
pub fn PlainMap.is_needless(self, junction: Point) -> Bool {
  [a, b] = @steps().filter(step => step.from == junction) else return false
  a.reversed().continued() == b and @ditches.get(a) == @ditches.get(b)
}

// The border of the land on the left of a cut.
pub fn PlainMap.left_of(self, field: Field, path: [Point]) -> List<Step> {
  plane.steps(path) + follow(@fields[field], path[path.size - 1], path[0])
}

fn follow(ring: [Step], start: Point, end: Point) -> List<Step> {
  var followed = List<Step>(), at = start
  while followed.is_empty() or at != end {
    step = ring.first_where(step => step.from == at) else panic("a ring has no loose end")
    followed.push(step)
    at = step.to
  }

  followed
}

pub fn PlainMap.between(self, field: Field, other: Field) -> List<Step> {
  @fields[field].filter(step => @fields[other].has(step.reversed()))
}

// The border of two fields together, if that's one simple ring and no ditch is lost.
pub fn PlainMap.merged(self, a: Field, b: Field) -> List<Step>? {
  if @between(a, b).any(step => @ditches.has(step)) { none } else { @joint_border(a, b) }
}

pub fn PlainMap.joint_border(self, a: Field, b: Field) -> List<Step>? {
  lost = @between(a, b) + @between(b, a)
  ring = (@fields[a] + @fields[b]).filter(step => not lost.has(step))
  if not plane.is_simple(ring) { return none }
  if follow(ring, ring[0].from, ring[0].from).size == ring.size { ring } else { none }
}

// The fields that have this boundary, in either direction.
pub fn PlainMap.beside(self, line: Segment) -> List<Field> {
  steps = plane.steps([line.from, line.to, line.from])
  @fields.keys().filter(field => @fields[field].any(step => steps.has(step)))
}

// Every border after a boundary is led through a point, if each is still a simple ring with its
// land on its left. This doesn't ask which side the point is on, or what's inside either field.
pub fn PlainMap.bent(self, line: Segment, point: Point) -> Map<Field, List<Step>>? {
  var fields = copy @fields
  for (start, end) in [(line.from, line.to), (line.to, line.from)] {
    lost = plane.steps([start, end])
    for field, ring in @fields {
      if not ring.has(lost[0]) { continue }
      border = ring.filter(step => not lost.has(step)) + plane.steps([start, point, end])
      if not plane.is_simple(border) or plane.twice_area(border) <= 0 { return none }
      fields[field] = border
    }
  }

  fields
}

pub fn PlainMap.neighbors(self, field: Field) -> List<Field> {
  @fields.keys().filter(other => not @between(field, other).is_empty())
}

pub fn PlainMap.set_ditch(edit self, start: Point, end: Point, ditch: Ditch?) {
  for step in plane.steps([start, end, start]) {
    if ditch is some(number) { @ditches[step] = number } else { @ditches.swap_remove(step) }
  }
}

pub fn PlainMap.fields_along(self, ditch: Ditch) -> List<Field> {
  @fields.keys().filter(field => @fields[field].any(step => @ditches.get(step) == ditch))
}

pub fn PlainMap.distances_to_water(self) -> Map<Field, Int> {
  wet = @fields.keys().filter(field => @fields[field].any(step => @ditches.has(step)))
  var distances = Map.of(wet, field => (field, 0))
  for distance in 0..@fields.size {
    for field in distances.keys() {
      if distances[field] != distance { continue }
      for neighbor in @neighbors(field) { _ = distances.get_or_insert(neighbor, distance + 1) }
    }
  }

  distances
}
