// Work on a small field takes about as long on a large map as on a small one, whether what's large
// is one of its junctions, one of its neighbors, its ditch or the number of ditches, and
// whether or not the map has any ditch.
import parcels { Ditch, Field, ParcelMap, Point, Refusal }
import ./helpers { at }

const plots_timed = 250
const batch_size = 50
const large = 50_000

// Work that grows with the map is hundreds of times slower, so this leaves room for a busy machine.
const max_slowdown = 20

// Each plot is a triangle, whose sides have whole points at their middles. No two are neighbors.
data District { map: ParcelMap, plots: List<Field>, rest: Field }

fn main() -> u8 {
  fans = [fan(plots_timed), fan(large)]
  saws = [saw(plots_timed), saw(large)]
  var slow = Int(is_slow("saw: absorbing", saws, (edit map, plot, rest) => map.merge(rest, plot)))
  slow += Int(is_slow("saw: bending", saws, (edit map, plot, rest) => dent(edit map, plot, rest)))
  slow += count_slow("fan", fans) + count_slow("saw", saws)
  slow += count_slow("dry fan", fans.map(drained)) + count_slow("dry saw", saws.map(drained))
  if slow == 0 { 0 } else { 1 }
}

fn count_slow(shape: Str, districts: [District]) -> Int {
  var slow = Int(is_slow("{shape}: looking", districts, (edit map, plot, _) => look(map, plot)))
  slow += Int(is_slow("{shape}: digging", districts, (edit map, plot, _) => dig(edit map, plot)))
  for corner in 0..3 {
    for keeps_corner in [false, true] {
      job = "{shape}: cutting off corner {corner}, with keeps_corner {keeps_corner}"
      slow += Int(is_slow(job, districts, (edit map, plot, _) => {
        cut_and_merge(edit map, plot, corner, keeps_corner)
      }))
    }
  }

  slow
}

fn look(map: ParcelMap, plot: Field) {
  _ = (map.twice_area(plot), map.corners(plot), map.route_to_water(plot))
  for neighbor in map.neighbors(plot) { _ = map.sides_facing(plot, neighbor) }
}

fn dig(edit map: ParcelMap, plot: Field) {
  for side in map.sides(plot) {
    line = map.boundary(side)
    map.dig(side, line.ditch else Ditch(side.bits))
    (first, last) = map.add_junction(side, middle(line.from, line.to))
    map.fill_in(first)
    map.fill_in(last)
  }
}

// Gives half of a plot to its large neighbor.
fn dent(edit map: ParcelMap, plot: Field, rest: Field) {
  fence = map.sides_facing(plot, rest)[0]
  line = map.boundary(fence)
  tip = map.boundary(map.next_around_left(fence)).to
  _ = map.bend(fence.reversed(), middle(tip, middle(line.from, line.to)))
}

fn cut_and_merge(edit map: ParcelMap, plot: Field, corner: Int, keeps_corner: Bool) {
  var others = map.corners(plot)
  tip = others.remove(corner)
  new_field = map.split(plot, others.map(other => middle(tip, other)))
  if map.corners(plot).has(tip) == keeps_corner {
    map.merge(plot, new_field)
  } else {
    map.merge(new_field, plot)
  }
}

// Does a job on each plot of a small district and a large one. Only their quickest batches are
// compared, since another may have been interrupted, or have had to grow a list.
fn is_slow(
  name: Str,
  districts: [District],
  job: fn(edit ParcelMap, Field, Field) fails Refusal,
) -> Bool {
  var quickest = [1h, 1h]
  for i, district in districts {
    var map = copy district.map
    for batch in district.plots.chunks(batch_size) {
      start = Clock.monotonic()
      for plot in batch { job(edit map, plot, district.rest) }
      quickest[i] = min(quickest[i], Clock.monotonic() - start)
    }
  }

  if quickest[1] <= quickest[0] * max_slowdown { return false }
  Console.print("{name} takes {quickest[1]} on a large map, and {quickest[0]} on a small one")
  true
}

// Wedges that all meet at (0, 0), with one ditch along their far ends.
fn fan(size: Int) -> District {
  var map = ParcelMap([at(2, 0), at(2, size * 4 + 2), at(0, 0)]), wedges = List<Field>()
  rest = map.fields()[0]
  map.dig(map.first_side(rest), Ditch(0))
  for i in 1..=size * 2 { wedges.push(map.split(rest, [at(0, 0), at(2, i * 2)])) }
  District { map, plots: List.filled_by(plots_timed, i => wedges[i * 2]), rest }
}

// A field with a row of teeth, of which the first few are cut off. Each side has its own ditch.
fn saw(size: Int) -> District {
  teeth = List.filled_by(size * 2 + 1, i => at(i * 2, i % 2 * -2))
  var map = ParcelMap(teeth + [at(0, 2)]), plots = List<Field>()
  rest = map.fields()[0]
  for side in map.sides(rest) { map.dig(side, Ditch(side.bits)) }
  for i in 0..plots_timed {
    plots.push(map.split(rest, [at(i * 4, 0), at(i * 4 + 4, 0)]))
  }

  District { map, plots, rest }
}

fn drained(district: District) -> District {
  var map = copy district.map
  for edge in map.boundaries() { map.fill_in(edge) }
  District { ..district, map }
}

fn middle(a: Point, b: Point) -> Point { Point((a.x + b.x) / 2, (a.y + b.y) / 2) }
