// The Hilbert curve, which orders the finest cells of a face so that each is beside the next.
//
// At each level the curve visits a square's quarters in the order (0, 0), (0, 1), (1, 1), (1, 0),
// after it has perhaps swapped the two axes and perhaps flipped both. Inside the first quarter the
// swap changes, and inside the last both the swap and the flip do. This module keeps one level in
// each bit of a word, with the coarsest at the top, and works out all the levels at once.

must only panic explicitly

// How many times the curve quarters a face.
pub const depth = 29

// A column or a row of the finest cells.
pub type Line = Int where 0 <= it < 1 << depth

// How many cells the curve visits before this one.
pub type Rank = Int where 0 <= it < 1 << (2 * depth)

const levels: u64 = (1 << depth) - 1

// The bit above the coarsest level, which holds how the curve starts.
const start: u64 = 1 << depth

// Which quarter, from 0 to 3, a cell is in at each level, as that number's two bits.
data Quarters { high: u64, low: u64 }

// What each level does to the swap and the flip. The new swap is the exclusive or of `swap`, the
// old swap if `swap_by_swap` is set, and the old flip if `swap_by_flip` is. The same goes for the
// new flip.
data Turns {
  swap: u64,
  swap_by_swap: u64,
  swap_by_flip: u64,
  flip: u64,
  flip_by_swap: u64,
  flip_by_flip: u64,
}

// Given what each run of `size` levels does, returns what each run of twice as many does.
inline fn Turns.doubled(self, size: Int) -> Turns {
  require 1 <= size <= 16

  Turns {
    swap: @swap ^ @swap_from(@swap >> size, @flip >> size),
    swap_by_swap: @swap_from(@swap_by_swap >> size, @flip_by_swap >> size),
    swap_by_flip: @swap_from(@swap_by_flip >> size, @flip_by_flip >> size),
    flip: @flip ^ @flip_from(@swap >> size, @flip >> size),
    flip_by_swap: @flip_from(@swap_by_swap >> size, @flip_by_swap >> size),
    flip_by_flip: @flip_from(@swap_by_flip >> size, @flip_by_flip >> size),
  }
}

inline fn Turns.swap_from(self, swap: u64, flip: u64) -> u64 {
  (@swap_by_swap & swap) ^ (@swap_by_flip & flip)
}

inline fn Turns.flip_from(self, swap: u64, flip: u64) -> u64 {
  (@flip_by_swap & swap) ^ (@flip_by_flip & flip)
}

// Returns where a cell comes along the curve.
pub fn rank_of(column: Line, row: Line, starts_swapped: Bool) -> Rank {
  Int(interleave(quarters_of(u64(column), u64(row), starts_swapped)))
}

// Returns the column and the row of the cell at this place along the curve.
pub fn place_of(rank: Rank, starts_swapped: Bool) -> (Line, Line) {
  (x, y) = follow(separate(u64(rank)), starts_swapped)
  (Int(x), Int(y))
}

fn quarters_of(x: u64, y: u64, starts_swapped: Bool) -> Quarters {
  differs = x ^ y
  agrees = differs ^ levels
  each_level = Turns {
    swap: (x ^ agrees) | (if starts_swapped { start } else { 0 }),
    swap_by_swap: agrees,
    swap_by_flip: levels,
    flip: x & differs,
    flip_by_swap: differs,
    flip_by_flip: agrees,
  }

  from_top = each_level.doubled(1).doubled(2).doubled(4).doubled(8).doubled(16)
  swapped = from_top.swap >> 1
  flipped = from_top.flip >> 1
  Quarters { high: (x ^ (swapped & differs) ^ flipped) & levels, low: differs & levels }
}

// Returns the column and the row that these quarters lead to.
fn follow(quarters: Quarters, starts_swapped: Bool) -> (u64, u64) {
  Quarters { high, low } = quarters
  is_first_or_last = high ^ low ^ levels
  swapped = parity_above(is_first_or_last | (if starts_swapped { start } else { 0 }))
  flipped = parity_above(high & low)
  x = high ^ (swapped & low) ^ flipped
  (x & levels, (x ^ low) & levels)
}

fn interleave(quarters: Quarters) -> u64 { (spread(quarters.high) <<% 1) | spread(quarters.low) }

fn separate(rank: u64) -> Quarters { Quarters { high: gather(rank >> 1), low: gather(rank) } }

// Sets each bit that has an odd number of ones above it, in a word of up to 32 bits.
inline fn parity_above(word: u64) -> u64 {
  var bits = word >> 1
  bits ^= bits >> 1
  bits ^= bits >> 2
  bits ^= bits >> 4
  bits ^= bits >> 8
  bits ^ (bits >> 16)
}

// Moves each of the low 32 bits to twice its position.
inline fn spread(word: u64) -> u64 {
  var bits = (word | (word <<% 16)) & 0x0000_ffff_0000_ffff
  bits = (bits | (bits <<% 8)) & 0x00ff_00ff_00ff_00ff
  bits = (bits | (bits <<% 4)) & 0x0f0f_0f0f_0f0f_0f0f
  bits = (bits | (bits <<% 2)) & 0x3333_3333_3333_3333
  (bits | (bits <<% 1)) & 0x5555_5555_5555_5555
}

// Undoes `spread`, ignoring the odd bits.
inline fn gather(word: u64) -> u64 {
  var bits = word & 0x5555_5555_5555_5555
  bits = (bits | (bits >> 1)) & 0x3333_3333_3333_3333
  bits = (bits | (bits >> 2)) & 0x0f0f_0f0f_0f0f_0f0f
  bits = (bits | (bits >> 4)) & 0x00ff_00ff_00ff_00ff
  bits = (bits | (bits >> 8)) & 0x0000_ffff_0000_ffff
  (bits | (bits >> 16)) & 0xffff_ffff
}

pub proof fn a_place_reads_back(column: Line, row: Line, starts_swapped: Bool) {
  claim place_of(rank_of(column, row, starts_swapped), starts_swapped) == (column, row)

  spec quarters = quarters_of(u64(column), u64(row), starts_swapped)
  quarters_lead_back(u64(column), u64(row), starts_swapped)
  separate_undoes_interleave(quarters.high, quarters.low)
}

proof fn quarters_lead_back(x: u64, y: u64, starts_swapped: Bool) {
  require x <= levels, y <= levels

  claim follow(quarters_of(x, y, starts_swapped), starts_swapped) == (x, y)

  separate_undoes_interleave(x, y)
  woven_quarters_lead_back(interleave(Quarters { high: x, low: y }), starts_swapped)
}

// With both coordinates in one word, a proof by bits takes them a level at a time.
proof fn woven_quarters_lead_back(both: u64, starts_swapped: Bool) {
  require both < 1 << (2 * depth)

  spec x = separate(both).high
  spec y = separate(both).low

  claim follow(quarters_of(x, y, starts_swapped), starts_swapped) == (x, y) by bits
}

proof fn separate_undoes_interleave(high: u64, low: u64) {
  require high <= levels, low <= levels

  claim separate(interleave(Quarters { high, low })) == Quarters { high, low } by bits
}

pub proof fn a_rank_reads_back(rank: Rank, starts_swapped: Bool) {
  spec place = place_of(rank, starts_swapped)

  claim rank_of(place.0, place.1, starts_swapped) == rank by bits
}

// The curve finishes each square before it leaves it.
pub proof fn a_square_is_one_run(a: Rank, b: Rank, starts_swapped: Bool, height: Int) {
  require 0 <= height <= depth

  spec p = place_of(a, starts_swapped)
  spec q = place_of(b, starts_swapped)

  claim (a >> (2 * height) == b >> (2 * height))
    == (p.0 >> height == q.0 >> height and p.1 >> height == q.1 >> height) by bits
}
