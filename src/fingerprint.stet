// The hash by which a field's handle tells one piece of land from another.
import splitmix
import ./geometry { Point }

// A hash of points in their order, and of whatever the seed is a hash of. Each position has its own
// key, so that no point has to wait for the hash of the one before.
pub fn of(points: [Point], seed: u64 = 0) -> u64 {
  var key = seed, total: u64 = 0
  for point in points {
    bits = (u64(u32.wrap(point.x)) << 32) | u32.wrap(point.y)
    key = key +% splitmix.increment
    total = total +% splitmix.mix(bits ^ key)
  }

  total
}
