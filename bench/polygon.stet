// Makes one polygon, for `stet profile` to time. Its arguments say which, as in `fan 3333`.
import random
import spherecells { Position }

import ../tests/helpers/checks { Wrong }
import ../tests/helpers/many_rings { fan, squares }
import ../tests/helpers/rings { refusal, shuffled }
import ../tests/long_borders/drawn { Pattern, any_border }
import ../tests/long_borders/fixed { plaid }

fn rings_for(words: [Text]) -> List<List<Position>> {
  var rng = random.new(1)
  match words {
    ["fan", count] => fan(count_of(count))
    ["shuffled_fan", count] => shuffled(fan(count_of(count)), edit rng)
    ["squares", count] => squares(count_of(count))
    ["plaid"] => plaid()
    [name] if Pattern.from_name(name) is some(pattern) => any_border(pattern, edit rng)
    else => fail Wrong { problem: "no such polygon" }
  }
}

fn count_of(word: Str) -> Size {
  number = word.to_int() else fail Wrong { problem: "a count is a whole number" }
  Size.of(number) else fail Wrong { problem: "that count is out of range" }
}

fn main() {
  rings = rings_for(Env.args().map(word => "{word}"))
  Console.print(refusal(rings) else "made")
}
