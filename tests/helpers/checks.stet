// How the checks that are programs fail, since they can't use `expect`.
import spherecells { Covering, Position, Shape, max_level }

import ./sorted_table { SortedTable, numbers_within }

// For making, asking and covering one long border.
const time_limit = 10s

pub data Wrong { problem: Text }

pub fn check_time(name: Str, took: Duration) {
  if took >= time_limit { fail Wrong { problem: "{name} is too slow" } }
}

// Stores the places at the finest level, and fails unless a scan finds just those in the shape,
// once each. Returns how many that is.
pub fn checked_scan(covering: Covering, shape: any Shape, places: [Position]) -> Int {
  found = SortedTable(places, max_level).scan(covering.ranges(), shape)
  var surplus = List.filled(places.size, 0)
  for number in found { surplus[number] += 1 }
  for number in numbers_within(shape, places) { surplus[number] -= 1 }
  if surplus.find_where(count => count != 0) is some(number) {
    fail Wrong { problem: "a scan is wrong about {places[number]}" }
  }

  found.size
}
