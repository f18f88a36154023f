const line = Segment { from: Point(0, 0), to: Point(4, 0) }

test "three spliced boundaries make a triangle with an inside and an outside" {
  var mesh = Mesh(3)
  a = mesh.add(line, 1, 0)
  b = mesh.add(Segment { from: line.to, to: Point(0, 4) }, 1, 0)
  c = mesh.add(Segment { from: Point(0, 4), to: line.from }, 1, 0)
  for (side, following) in [(a, b), (b, c), (c, a)] { mesh.splice(side.reversed(), following) }

  expect mesh.room() == 0 and mesh.edges() == [a, b, c]
  expect mesh.sides_from(a).list() == [a, b, c] and mesh.previous_side(a) == c
  expect mesh.sides_from(a.reversed()).map(side => side.reversed()) == [a, c, b]

  mesh.remove(b)
  expect mesh.room() == 1 and mesh.edges() == [a, c]
  expect mesh.sides_from(a).list() == [a, a.reversed(), c.reversed(), c]
}

test "a slot serves 256 boundaries and is then retired" {
  var mesh = Mesh(2), removed = List<Edge>()
  for _ in 0..256 {
    edge = mesh.add(line, 0, 0)
    expect edge.number() == 0 and not removed.any(earlier => mesh.has(earlier))
    mesh.remove(edge)
    removed.push(edge)
  }

  expect mesh.room() == 1
  expect mesh.add(line, 0, 0).number() == 1
  expect not removed.any(earlier => mesh.has(earlier))
}
