// Why the stored part of the table leads to the plain matcher's reading.
part of align

spec fn Goal.has_table(self, table: Table) -> Bool {
  @is_right(on_script(0, 0), table.total)
    and every phrase, row in table.rows { @has_stored(row, phrase) }
}

spec fn Goal.has_stored(self, row: Row, phrase: Int) -> Bool {
  opaque

  every line in 0..@costs.targets.size + 1 {
    @has_cell(row, on_script(phrase, line)) and @has_cell(row, off_script(phrase, line))
  }
}

spec fn Goal.has_cell(self, row: Row, at: Place) -> Bool {
  Band { low, high } = row.stored
  if not row.stored.has(at.line) { return @is_floor(at, row.floor) }
  row.costs.get(at.line - low + if at.is_off_script { high - low } else { 0 }) is some(found)
    and @is_right(at, found)
}

spec fn Goal.is_floor(self, at: Place, floor: F64) -> Bool {
  opaque

  if @costs.is_ordinary() {
    floor >= 0.0 and if @needs(at) { floor <= @costs.least(at) }
  }
}

spec fn Goal.needs(self, at: Place) -> Bool { @costs.can_afford(@budget(), at, @costs.least(at)) }

spec fn are_all_costs(row: [F64]) -> Bool {
  every cost in row { cost >= 0.0 }
}

proof fn Goal.row_has_costs(self, row: [F64], band: Band, from: Place) {
  require @has_row(row, band, from), from.line == 0, @costs.is_ordinary()
  claim are_all_costs(row)

  prove every line in 0..row.size { @is_right(Place { ..from, line }, row[line]) }
}

proof fn Goal.floor_is_low(self, row: [F64], band: Band, at: Place, floor: F64) {
  require @has_row(row, band, Place { ..at, line: 0 }),
    0 <= at.line <= @costs.targets.size < row.size
  require if @costs.is_ordinary() {
    floor >= 0.0 and if band.has(at.line) { floor <= row[at.line] }
  }

  claim @is_floor(at, floor)

  @reads_right(row, band, at)
}

spec fn Row.is_part_of(self, on: [F64], off: [F64], band: Band) -> Bool {
  Band { low, high } = @stored
  low <= high <= min(on.size, off.size)
    and identical(@costs[..], on[low..high] + off[low..high])
    and if are_all_costs(on) and are_all_costs(off) and on.size == off.size {
      @floor >= 0.0 and every line in 0..on.size {
        if band.has(line) and not @stored.has(line) { @floor <= on[line] and @floor <= off[line] }
      }
    }
}

proof fn Goal.row_is_stored(self, row: Row, on: [F64], off: [F64], band: Band, phrase: Int) {
  require @has_rows(on, off, band, phrase, 0), row.is_part_of(on, off, band)
  require on.size == off.size, @costs.targets.size < on.size
  claim @has_stored(row, phrase)

  if @costs.is_ordinary() {
    @row_has_costs(on, band, on_script(phrase, 0))
    @row_has_costs(off, band, off_script(phrase, 0))
  }

  prove every line in 0..@costs.targets.size + 1 {
    @has_cell(row, on_script(phrase, line)) and @has_cell(row, off_script(phrase, line))
  } by {
    if row.stored.has(line) {
      @reads_right(on, band, on_script(phrase, line))
      @reads_right(off, band, off_script(phrase, line))
    } else {
      @floor_is_low(on, band, on_script(phrase, line), row.floor)
      @floor_is_low(off, band, off_script(phrase, line), row.floor)
    }
  }
}
