// An index of the mesh's ditches, so that one can be listed without a search of the map.
import ./edge { Edge }
import ./mesh { Ditch }

// Each boundary is kept by its rotation 0.
pub type Courses { edges: Map<Ditch, Set<Edge>> = Map() }

pub fn Courses.new() -> Courses { Courses {} }

pub fn Courses.of(self, ditch: Ditch) -> List<Edge> {
  course = @edges.get(ditch) else return []
  course.keys()
}

// Every boundary that has a ditch, in both of its directions.
pub fn Courses.banks(self) -> List<Edge> {
  var banks = List<Edge>()
  for _, course in @edges {
    for edge in course { banks.extend([edge, edge.reversed()]) }
  }

  banks
}

pub fn Courses.add(edit self, ditch: Ditch, edge: Edge) {
  @edges.get_or_insert(ditch, Set()).add(edge.unturned())
}

pub fn Courses.remove(edit self, ditch: Ditch, edge: Edge) {
  @edges[ditch].swap_remove(edge.unturned())
  if @edges[ditch].is_empty() { @edges.swap_remove(ditch) }
}
