// Work on a small field takes about as long on a large map as on a small one.
import parcels { Field, ParcelMap, Point }

const small = 50
const large = 50_000

// Work that grows with the map is hundreds of times slower, so this leaves room for a busy machine.
const max_slowdown = 20

fn main() {
  (on_small, on_large) = (time_merging(small), time_merging(large))
  if on_large > on_small * max_slowdown {
    panic("merging takes {on_large} on a large map, and {on_small} on a small one")
  }
}

fn at(x: Int, y: Int) -> Point { Point(i32(x), i32(y)) }

// Wedges that all meet at (0, 0), from south to north.
fn fan(size: Int) -> (ParcelMap, List<Field>) {
  var map = ParcelMap([at(0, 0), at(2, 0), at(2, size * 2)]), wedges = List<Field>()
  rest = map.fields()[0]
  for i in 1..size { wedges.push(map.split(rest, [at(0, 0), at(2, i * 2)])) }
  (map, wedges)
}

// Cuts the tip off a wedge, and merges it back. It's the quickest of several tries.
fn time_merging(size: Int) -> Duration {
  var (map, wedges) = fan(size)
  var quickest = 1h
  for _ in 0..5 {
    start = Clock.monotonic()
    for _ in 0..200 {
      outer = map.split(wedges[0], [at(1, 0), at(1, 1)])
      map.merge(outer, wedges[0])
      wedges[0] = outer
    }

    quickest = min(quickest, Clock.monotonic() - start)
  }

  quickest
}
