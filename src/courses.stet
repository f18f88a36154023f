// An index of the mesh's ditches, so that one can be listed without a search of the map.
import ./edge { Edge }
import ./mesh { Ditch, is_either_way }

// Each boundary is kept by its rotation 0, and a ditch is only listed while it has one.
pub type Courses { edges: Map<Ditch, Set<Edge>> = Map() }
  claim every _, course in @edges {
    not course.is_empty() and every edge in course { edge.rotation() == 0 }
  }

// Whether a ditch runs along a boundary, in either direction.
pub spec fn Courses.has(self, ditch: Ditch, edge: Edge) -> Bool {
  opaque
  not edge.is_link() and @edges.get(ditch) is some(course) and course.has(edge.unturned())
}

pub fn Courses.new() -> Courses {
  claim every ditch: Ditch {
    every edge: Edge { not result.has(ditch, edge) }
  }

  Courses {}
}

pub fn Courses.is_empty(self) -> Bool {
  claim result == every ditch: Ditch {
    every edge: Edge { not @has(ditch, edge) }
  }

  prove @edges.is_empty() or @has(@edges.key_at(0), @edges.value_at(0).keys()[0])
  @edges.is_empty()
}

// Each boundary of a ditch, once.
pub fn Courses.of(self, ditch: Ditch) -> List<Edge> {
  claim result.all_distinct(edge => edge.unturned())
  claim every edge: Edge {
    @has(ditch, edge) == (result.has(edge) or result.has(edge.reversed()))
  }

  course = @edges.get(ditch) else return []
  course.keys()
}

// Every boundary that has a ditch, in both of its directions.
pub fn Courses.banks(self) -> List<Edge> {
  claim every edge in result {
    any ditch: Ditch { @has(ditch, edge) }
  }

  claim every ditch: Ditch {
    every edge: Edge {
      if @has(ditch, edge) { result.has(edge) }
    }
  }

  var banks = List<Edge>()
  for i in 0..@edges.size {
    invariant every k in 0..i {
      every edge: Edge {
        if @has(@edges.key_at(k), edge) { banks.has(edge) }
      }
    }

    course = @of(@edges.key_at(i))
    banks.extend(course)
    banks.extend(course.map(edge => edge.reversed()))
  }

  banks
}

pub fn Courses.add(edit self, ditch: Ditch, side: Edge) {
  proved require not side.is_link()
  claim every other: Ditch {
    every edge: Edge {
      @has(other, edge)
        == ((old self).has(other, edge) or (other == ditch and is_either_way(edge, side)))
    }
  }

  proof by_rotation_0()
  @edges.get_or_insert(ditch, Set()).add(side.unturned())
}

pub fn Courses.remove(edit self, ditch: Ditch, side: Edge) {
  proved require @has(ditch, side)
  claim every other: Ditch {
    every edge: Edge {
      @has(other, edge)
        == ((old self).has(other, edge) and not (other == ditch and is_either_way(edge, side)))
    }
  }

  proof by_rotation_0()
  @edges[ditch].swap_remove(side.unturned())
  if @edges[ditch].is_empty() { @edges.swap_remove(ditch) }
}

proof fn by_rotation_0() {
  claim every a: Edge {
    every b: Edge {
      if not b.is_link() {
        is_either_way(a, b) == (not a.is_link() and a.unturned() == b.unturned())
      }
    }
  }

  claim every edge: Edge {
    if edge.rotation() == 0 { edge.unturned() == edge and not edge.is_link() }
  }
}
