// Makes, asks and covers polygons with up to 100,000 corners. It fails if an answer is wrong, or if
// a border takes too long. To draw other borders, pass a seed.
import ../helpers/checks { Wrong }
import ./drawn
import ./fixed

fn main() {
  seed = match Env.args() {
    [text] => text.to_u64() else fail Wrong { problem: "a seed is a whole number" }
    else => 1
  }

  fixed.try_borders()
  drawn.try_borders(seed)
  fixed.try_many_rings()
}
