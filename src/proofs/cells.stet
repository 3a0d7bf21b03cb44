// Why each kind of move gives a sweep the right cost for one state, if the later ones are right.
part of align

// The same before the moves that stay in the row, and with only the shorter takes.
spec fn Goal.is_onward(self, at: Place, found: F64, longest: Int) -> Bool {
  @is_near(at, found, @costs.onward(at, longest))
}

spec fn Goal.is_filled(self, at: Place, found: F64) -> Bool {
  @is_onward(at, found, @costs.speech.ending_count(at.piece))
}

proof fn Goal.impossible_is_near(self, at: Place) {
  claim @is_near(at, impossible, impossible)
  claim @costs.has(at) or @is_right(at, impossible)
}

proof fn Goal.lesser_is_near(self, at: Place, a: F64, least_a: F64, b: F64, least_b: F64) {
  require @is_near(at, a, least_a), @is_near(at, b, least_b)
  claim @is_near(at, lesser(a, b), lesser(least_a, least_b))
}

proof fn Goal.move_is_near(self, from: Place, cost: F64, to: Place, found: F64) {
  require @costs.is_ordinary(), @is_right(to, found), cost >= 0.0
  require if @costs.has(to) { @costs.is_step(from, cost, to) }
  claim @is_near(from, cost + found, cost + @costs.least(to))
  claim @costs.has(to) or cost + @costs.least(to) == impossible

  least = @costs.least(to)
  sums_keep_order(cost, least, found)
  if @costs.has(to) and @costs.can_afford(@budget(), from, cost + least) {
    @costs.step_is_affordable(@budget(), from, cost + least, cost, to, least)
  }
}

proof fn sums_keep_order(cost: F64, low: F64, high: F64) {
  require cost >= 0.0, 0.0 <= low <= high
  claim low <= cost + low <= cost + high
}

proof fn Goal.discards_are_near(self, at: Place, end: Size, cost: F64, skipped: F64, retaken: F64) {
  require at.line >= 0, 0 <= at.piece < @costs.speech.piece_count()
  require @costs.speech.discards[at.piece] is some(discard)
    and identical(discard, Discard { end, cost })
  require @is_right(on_script(end, at.line + 1), skipped),
    @is_right(Place { ..at, piece: end }, retaken)
  claim @is_onward(at, lesser(cost + no_retake_cost + skipped, cost + retaken), 0)
  claim if @costs.is_ordinary() { is_cost(cost) }

  if @costs.is_ordinary() {
    (next, same) = (on_script(end, at.line + 1), Place { ..at, piece: end })
    if @costs.has(at) { @costs.others_are_steps(at) }
    @move_is_near(at, cost + no_retake_cost, next, skipped)
    @move_is_near(at, cost, same, retaken)
  }
}

proof fn Goal.extras_are_near(self, piece: Int, line: Int, so_far: F64, on: F64, off: F64) {
  require line >= 0, @costs.speech.ending_count(piece) > 0
  require @is_onward(off_script(piece, line), so_far, 0)
  require @is_right(on_script(piece + 1, line), on), @is_right(off_script(piece + 1, line), off)
  claim @is_filled(
    off_script(piece, line),
    lesser(lesser(so_far, @costs.cost_to_return(piece) + on), extra_piece_cost + off),
  )
  claim if @costs.is_ordinary() { @costs.cost_to_return(piece) >= 0.0 }

  if @costs.is_ordinary() {
    (at, cost) = (off_script(piece, line), @costs.cost_to_return(piece))
    if @costs.has(at) { @costs.others_are_steps(at) }
    @move_is_near(at, cost, on_script(piece + 1, line), on)
    @move_is_near(at, extra_piece_cost, off_script(piece + 1, line), off)
    returning = cost + @costs.least(on_script(piece + 1, line))
    @lesser_is_near(at, so_far, @costs.onward(at, 0), cost + on, returning)
  }
}

// What a sweep does with one take. The lines past the last have a target of 0.
spec fn Costs.with_take(self, piece: Int, line: Int, index: Int, so_far: F64, after: F64) -> F64 {
  with_take(so_far, @speech.ending(piece, index), index, @targets.get(line) else 0.0, after)
}

spec fn with_take(so_far: F64, ending: Ending, index: Int, target: F64, after: F64) -> F64 {
  opaque

  log_ratio = ending.log_length - target
  if index > 0 and log_ratio > log_max_stretch { return so_far }
  lesser(so_far, plus_misfit(ending.pause_cost, log_ratio) + after)
}

proof fn Goal.take_is_near(self, piece: Int, line: Int, index: Int, so_far: F64, after: F64) {
  require line >= 0, 0 <= index < @costs.speech.ending_count(piece)
  require @is_onward(on_script(piece, line), so_far, index)
  require @is_right(on_script(piece + index + 1, line + 1), after)
  claim @is_onward(
    on_script(piece, line),
    @costs.with_take(piece, line, index, so_far, after),
    index + 1,
  )

  (at, to) = (on_script(piece, line), on_script(piece + index + 1, line + 1))
  (shorter, found) = (@costs.onward(at, index), @costs.with_take(piece, line, index, so_far, after))
  if @costs.is_ordinary() and @costs.can_take(piece, line, index) {
    cost = @costs.take_cost(piece, line, index)
    @costs.take_is_a_step(piece, line, index)
    @move_is_near(at, cost, to, after)
    @lesser_is_near(at, so_far, shorter, cost + after, cost + @costs.least(to))
    prove identical(found, lesser(so_far, cost + after))
  } else if @costs.is_ordinary() {
    if line >= @costs.targets.size { @costs.dead_end_adds_nothing(piece, line, index, so_far) }
  }
}

proof fn Costs.dead_end_adds_nothing(self, piece: Int, line: Int, index: Int, so_far: F64) {
  require @is_ordinary(), so_far >= 0.0
  claim @with_take(piece, line, index, so_far, impossible) == so_far

  (ending, target) = (@speech.ending(piece, index), @targets.get(line) else 0.0)
  shortcut_is_modest(ending, target)
}

proof fn shortcut_is_modest(ending: Ending, target: F64) {
  require is_cost(ending.pause_cost), is_logarithm(ending.log_length), is_logarithm(target)
  claim plus_misfit(ending.pause_cost, ending.log_length - target) + impossible == impossible

  prove -1.0e13 <= plus_misfit(ending.pause_cost, ending.log_length - target) <= 1.0e13
}

// `best` has the costs on and off the script, and `next` has those at the next line.
proof fn Goal.skips_are_right(
  self,
  piece: Int,
  line: Int,
  on: F64,
  off: F64,
  next: (F64, F64),
  best: (F64, F64),
) {
  require @costs.is_ordinary(), line >= 0
  require @is_filled(on_script(piece, line), on), @is_filled(off_script(piece, line), off)
  require @is_right(on_script(piece, line + 1), next.0),
    @is_right(off_script(piece, line + 1), next.1)
  require best.1 == lesser(off, skip_to(next.0, next.1))
  require identical(best.0, lesser(on, @costs.cost_to_leave(piece) + best.1))
  claim @is_right(on_script(piece, line), best.0) and @is_right(off_script(piece, line), best.1)

  (here, aside) = (on_script(piece, line), off_script(piece, line))
  (count, leave) = (@costs.speech.ending_count(piece), @costs.cost_to_leave(piece))
  @skip_is_near(piece, line, next.0, next.1)
  if @costs.has(here) { @costs.others_are_steps(here) }
  @move_is_near(here, leave, aside, best.1)
  prove identical(@costs.within_row(here), leave + @costs.least(aside))
}

proof fn Goal.skip_is_near(self, piece: Int, line: Int, on: F64, off: F64) {
  require @costs.is_ordinary(), line >= 0
  require @is_right(on_script(piece, line + 1), on), @is_right(off_script(piece, line + 1), off)
  claim @is_near(
    off_script(piece, line),
    skip_to(on, off),
    @costs.within_row(off_script(piece, line)),
  )

  (at, cost) = (off_script(piece, line), missing_line_cost)
  (a, b) = (@costs.least(on_script(piece, line + 1)), @costs.least(off_script(piece, line + 1)))
  if @costs.has(at) { @costs.others_are_steps(at) }
  @move_is_near(at, cost, on_script(piece, line + 1), on)
  @move_is_near(at, cost, off_script(piece, line + 1), off)
  skips_to_either(a, b)
  prove identical(@costs.within_row(at), skip_to(a, b))
}

proof fn skips_to_either(on: F64, off: F64) {
  require on >= 0.0, off >= 0.0
  claim identical(skip_to(on, off), lesser(missing_line_cost + on, missing_line_cost + off))

  adds_to_both(missing_line_cost, on, off)
}
