// Times each kind of call on maps that are nearly as large as a handle allows.
import parcels { Ditch, Field, ParcelMap, Point }
import random
import ../test/helpers { at }

const columns = 1400  // A square grid of this many has 3.9 million boundaries.
const teeth = 1_000_000

fn main() {
  time_grid()
  time_comb()
}

fn report(what: Str, calls: Int, edit start: MonotonicTime) {
  elapsed = Clock.monotonic() - start
  each_call = "{(elapsed.micros() * 1000 / calls).with_commas()} ns a call"
  Console.print("{what.pad_end(54)} {each_call.pad_start(24)}")
  start = Clock.monotonic()
}

// Fields that are 100 units square, listed a column at a time from the southwest.
fn grid() -> (ParcelMap, List<Field>) {
  size = columns * 100
  var map = ParcelMap([at(0, 0), at(size, 0), at(size, size), at(0, size)]), cells = List<Field>()
  var rest = map.fields()[0]
  for x in 100..=size by 100 {
    var cell = rest
    if x < size { rest = map.split(rest, [at(x, 0), at(x, size)]) }
    for y in 100..=size by 100 {
      cells.push(cell)
      if y < size { cell = map.split(cell, [at(x, y), at(x - 100, y)]) }
    }
  }

  (map, cells)
}

fn time_grid() {
  var start = Clock.monotonic(), rng = random.new(1)
  var (map, cells) = grid()
  report("cut {cells.size} fields from strips of about {columns / 2} sides", cells.size, edit start)

  for _ in 0..1_000_000 {
    i = rng.below(cells.size)
    (x, y) = (i / columns * 100, i % columns * 100)
    half = map.split(cells[i], [at(x + 30, y), at(x + 70, y + 100)])
    map.merge(cells[i], half)
  }

  report("split a random field and merge it again", 1_000_000, edit start)
  area = cells.sum(cell => Int(map.twice_area(cell))) / 2
  report("measure {area} square units", cells.size, edit start)
  neighbors = cells.sum(cell => map.neighbors(cell).size)
  report("list {neighbors} neighbors", cells.size, edit start)

  map.dig(map.first_side(cells[0]), Ditch(0))
  farthest = fields_crossed(map, cells[cells.size - 1])
  report("route across the whole map, over {farthest} fields", 1, edit start)
  report("find all {map.distances_to_water().size} distances", 1, edit start)

  for column in 10..columns by 20 {
    for i in column * columns..(column + 1) * columns {
      map.dig(map.sides_facing(cells[i], cells[i - columns])[0], Ditch(u32(column)))
    }
  }

  report("dig along every 20th column", cells.size / 20, edit start)
  report("list the {map.fields_along(Ditch(10)).size} fields along a ditch", 1, edit start)
  var crossed = 0
  for _ in 0..100_000 { crossed += fields_crossed(map, cells[rng.below(cells.size)]) }
  report("route from random fields, over {crossed} in all", 100_000, edit start)

  plan = map.plan()
  report("write a plan of {plan.parcels.size} parcels", 1, edit start)
  report("load it as {ParcelMap.load(plan).1.size} fields", 1, edit start)

  // Each bend keeps an edge number, and there aren't enough for every field.
  var staked = List.filled_by(cells.size / 10, i => i * 10 + 5)
  rng.shuffle(edit staked)
  for i in staked {
    (x, y) = (i / columns * 100, i % columns * 100)
    _ = map.bend(map.sides_facing(cells[i], cells[i + 1])[0], at(x + 50, y + 99))
  }

  report("find a side of a random field and bend it", staked.size, edit start)
}

fn fields_crossed(map: ParcelMap, field: Field) -> Int {
  (map.route_to_water(field) else panic("the map has a ditch")).crossed.size
}

// Long slanted teeth are the worst case for the sweep, since its line crosses all of them at once.
fn time_comb() {
  zigzag = List.filled_by(teeth * 2 + 1, i => at(i % 2 * teeth * 9, i + i % 2 * teeth * 9))
  outline = zigzag + [at(-2, teeth * 2 - 2), at(-2, -2)]
  cut = zigzag.map(point => Point(point.x - 1, point.y - 1))

  var start = Clock.monotonic(), map = ParcelMap(outline)
  report("check an outline of {outline.size} corners", 1, edit start)
  comb = map.fields()[0]
  strip = map.split(comb, cut)
  report("split it along {cut.size} points", 1, edit start)
  _ = map.bend(map.first_side(comb), at(-1, 0))
  report("bend the first of those legs", 1, edit start)
  map.merge(comb, strip)
  report("merge it again", 1, edit start)
}
