// Works out the least that it can cost to reach a state, so that a search from the other end can
// leave out the states that no cheap reading passes through.
//
// Pretend that every take fits its line perfectly, and that there are as many lines as we like, at
// some *price* each. The cheapest way to reach each phrase is then found in one pass. A real
// reading that gets there with n lines would cost no less if it paid the price too, so it costs at
// least that amount less n times the price. That holds for any price, and the highest bound is
// used.
part of align

const price_count = 8

// No price may be so low that it pays to skip a line. The highest is about what it costs to save a
// line by joining two takes across a long gap.
const prices: [F64; price_count] = [-missing_line_cost, -0.5, 0.0, 0.75, 1.5, 2.25, 3.0, 4.5]

// The cost of reaching a phrase, at each price.
type Bound = [F64; price_count]

simd fn Speech.bounds(self) -> List<Bound> {
  var bounds = List.filled(@phrase_count() + 1, [impossible; price_count])
  bounds[0] = [0.0; price_count]
  for phrase in 0..@phrase_count() {
    so_far = copy bounds[phrase]
    if @discards[phrase] is some(Discard { end, cost }) {
      lower(edit bounds[end], so_far, cost, 0.0)
    }

    if not @is_marked(phrase) {
      lower(edit bounds[phrase + 1], so_far, extra_phrase_cost, 0.0)
    }

    for index, ending in @endings_from(phrase) {
      lower(edit bounds[phrase + index + 1], so_far, ending.pause_cost, 1.0)
    }
  }

  bounds
}

inline fn lower(edit bound: Bound, so_far: Bound, cost: F64, lines: F64) {
  for k in 0..price_count {
    bound[k] = lesser(bound[k], so_far[k] + (cost + lines * prices[k]))
  }
}

// Returns the least cost of reaching the bound's phrase at each line of a block.
inline fn least_to_reach(bound: Bound, first_line: Size) -> Block {
  var lines = [F64(first_line); block_lines], least = [0.0; block_lines]
  for k in 0..block_lines { lines[k] += lane_numbers[k] }
  for p in 0..price_count {
    for k in 0..block_lines {
      least[k] = greater(least[k], bound[p] - prices[p] * lines[k])
    }
  }

  least
}

// No cost is a NaN, so these don't have to look for one, as `min` and `max` do.
inline fn lesser(a: F64, b: F64) -> F64 {
  if a < b { a } else { b }
}

inline fn greater(a: F64, b: F64) -> F64 {
  if a > b { a } else { b }
}
