// Facts about sums over every handle, for the proofs about land.
part of mesh

spec fn all_handles() -> [Edge] {
  opaque

  claim result.all_distinct(edge => edge) and every edge: Edge { result.has(edge) }

  handles_below(handle_count)
}

spec fn handles_below(count: Int) -> [Edge] {
  opaque

  require 0 <= count <= handle_count
  claim result.all_distinct(edge => edge)
    and every edge: Edge { result.has(edge) == (edge.bits < count) }

  if count == 0 { [] } else { handles_below(count - 1) + [Edge { bits: u32(count - 1) }] }
}

// Items that add nothing can be left out, and the order doesn't matter.
proof fn sum_of_some(all: [Edge], chosen: [Edge], value: fn(Edge) -> Int) {
  require all.all_distinct(edge => edge), chosen.all_distinct(edge => edge)
  require every edge in chosen { all.has(edge) }
  require every edge in all { chosen.has(edge) or value(edge) == 0 }
  claim all.sum(value) == chosen.sum(value)

  kept = all.filter(edge => chosen.has(edge))
  sum_of_kept(all, chosen, value)
  is_reordering(kept, chosen)
}

proof fn sum_of_kept(all: [Edge], chosen: [Edge], value: fn(Edge) -> Int) {
  require every edge in all { chosen.has(edge) or value(edge) == 0 }
  claim all.sum(value) == all.filter(edge => chosen.has(edge)).sum(value)
}

pub proof fn filter_is_distinct(edges: [Edge], is_kept: fn(Edge) -> Bool) {
  require edges.all_distinct(edge => edge)
  claim edges.filter(is_kept).all_distinct(edge => edge)
}

proof fn is_reordering(a: [Edge], b: [Edge]) {
  require a.all_distinct(edge => edge), b.all_distinct(edge => edge)
  require every edge: Edge { a.has(edge) == b.has(edge) }
  claim is_permutation(a, b)
}

proof fn opposites_cancel(value: fn(Edge) -> Int) {
  require every edge: Edge { value(edge.reversed()) == -value(edge) }
  claim all_handles().sum(value) == 0

  reversing_reorders()
  reversing_negates(all_handles(), value)
}

proof fn reversing_reorders() {
  claim is_permutation(all_handles(), all_handles().map(edge => edge.reversed()))

  reversed = all_handles().map(edge => edge.reversed())
  prove every edge: Edge { edge.reversed().reversed() == edge }
  prove every edge: Edge { reversed.has(edge) } by {
    if all_handles().find(edge.reversed()) is some(at) { prove reversed[at] == edge }
  }

  is_reordering(all_handles(), reversed)
}

proof fn reversing_negates(edges: [Edge], value: fn(Edge) -> Int) {
  require every edge: Edge { value(edge.reversed()) == -value(edge) }
  claim edges.map(edge => edge.reversed()).sum(value) == -edges.sum(value)
}

proof fn same_shares(was: Mesh, now: Mesh, field: u32) {
  require every edge: Edge { now.share(edge, field) == was.share(edge, field) }
  claim now.land(field) == was.land(field)
}

proof fn land_changes_by(was: Mesh, now: Mesh, field: u32, changed: [Edge]) {
  require changed.all_distinct(edge => edge)
  require every edge: Edge { changed.has(edge) or now.agrees_with(was, edge) }
  claim now.land(field) - was.land(field)
    == changed.sum(edge => now.share(edge, field) - was.share(edge, field))

  sum_of_some(all_handles(), changed, edge => now.share(edge, field) - was.share(edge, field))
}

proof fn sum_of_six(edges: [Edge], value: fn(Edge) -> Int) {
  require edges.size == 6
  claim edges.sum(value)
    == value(edges[0])
      + value(edges[1])
      + value(edges[2])
      + value(edges[3])
      + value(edges[4])
      + value(edges[5])
}

spec fn gain(whole: Mesh, parts: Mesh, field: u32, other: u32, edge: Edge) -> Int {
  parts.share(edge, field) + parts.share(edge, other) - whole.share(edge, field)
}

proof fn gains_add_up(whole: Mesh, parts: Mesh, field: u32, other: u32, edges: [Edge]) {
  claim edges.sum(edge => gain(whole, parts, field, other, edge))
    == edges.sum(edge => parts.share(edge, field))
      + edges.sum(edge => parts.share(edge, other))
      - edges.sum(edge => whole.share(edge, field))
}

spec fn share_among(mesh: Mesh, edge: Edge, fields: [u32]) -> Int {
  if fields.has(mesh.side(edge).left) { mesh.share(edge, mesh.side(edge).left) } else { 0 }
}

proof fn land_by_edges(mesh: Mesh, fields: [u32]) {
  require fields.all_distinct(field => field)
  claim fields.sum(field => mesh.land(field))
    == all_handles().sum(edge => share_among(mesh, edge, fields))

  if fields.last() is some(last) {
    others = fields[..fields.size - 1]
    land_by_edges(mesh, others)
    one_more_field(mesh, others, last, all_handles())
  }
}

proof fn one_more_field(mesh: Mesh, fields: [u32], next: u32, edges: [Edge]) {
  require not fields.has(next)
  claim edges.sum(edge => share_among(mesh, edge, fields + [next]))
    == edges.sum(edge => share_among(mesh, edge, fields))
      + edges.sum(edge => mesh.share(edge, next))
}
