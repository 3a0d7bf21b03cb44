// Reads a file of fixes, and refuses it unless all of them can be obeyed.
//
//   door: 2.10 to 4.40
//   south: none
//   drop 5 to 6
import unicode
import ./align { Take }
import ./audio { Rate }
import ./parts { Part }
import ./passages { Span }
import ./pieces { Piece, are_sorted }
import ./ranges { Range }
import ./script { Line }

pub type Fix = pin(Take) | no_clip(line: Size) | drop(Span)

pub spec fn Fix.is_obeyed_by(self, takes: [Take]) -> Bool {
  match self {
    :pin(pinned) => any kept in takes { kept == pinned }
    :no_clip(line) => every kept in takes { kept.line != line }
    :drop(span) => every kept in takes {
      kept.span.end <= span.first or span.end <= kept.span.first
    }
  }
}

// It's about a line and pieces that exist.
pub spec fn Fix.fits(self, line_count: Int, piece_count: Int) -> Bool {
  match self {
    :pin(kept) => kept.line < line_count and kept.span.first < kept.span.end <= piece_count
    :no_clip(line) => line < line_count
    :drop(span) => span.first < span.end <= piece_count
  }
}

// Only a pin can keep another fix from being obeyed.
pub spec fn agree(fixes: [Fix]) -> Bool {
  every one in fixes {
    every other in fixes {
      if one is :pin(kept) { other.allows(kept) }
    }
  }
}

spec fn Fix.allows(self, kept: Take) -> Bool {
  match self {
    :pin(pinned) => pinned == kept or pinned.follows(kept) or kept.follows(pinned)
    :no_clip(line) => kept.line != line
    :drop(span) => kept.span.end <= span.first or span.end <= kept.span.first
  }
}

pub spec fn Fix.pins(self, piece: Int) -> Bool {
  self is :pin(kept) and kept.span.first <= piece < kept.span.end
}

spec fn Fix.is_possible(self, line_count: Int, pieces: [Piece]) -> Bool {
  @fits(line_count, pieces.size)
    and every at, piece in pieces { not (piece.is_marked and @pins(at)) }
}

pub type Problem =
  | no_form
  | unknown_name(Text)
  | bad_range(ranges.Problem)
  | marked(Piece)
  | outside(Piece)
  | clash(Clash, earlier: Int)

pub table Clash      | reason: Str {
  same_name          | "already has a fix for this name"
  shared_piece       | "already pins a piece that this line pins"
  pinned_and_dropped | "and this line pick the same piece, which can't be both pinned and dropped"
  out_of_order       | "and this line pin takes that are out of script order"
}

pub data Error { number: Int, problem: Problem }

pub fn Error.message(self, rate: Rate) -> Text {
  reason: Text = match @problem {
    :no_form => `expected "NAME: A to B", "NAME: none" or "drop A to B", with times in seconds`
    :unknown_name(name) => "the script has no line named \"{name}\""
    :bad_range(:backward) => "the range's start has to be before its end"
    :bad_range(:picks_nothing) => "the range picks no piece, since none has its middle there"
    :bad_range(:cuts(piece)) =>
      "a time is inside the piece from {piece.times(rate)}. To divide it, try a lower --min-gap"
    :marked(piece) => "a double click marks the piece from {piece.times(rate)}, so it can't be used"
    :outside(piece) => "the piece from {piece.times(rate)} isn't in the part, so it can't be used"
    :clash(clash, earlier) => "fixes line {earlier} {clash.reason}"
  }

  "fixes line {@number}: {reason}"
}

// Returns a fix for each row of the text, or fails at the first row that's at fault. The fixes
// can only pick the part's pieces.
pub fn parse(text: Str, lines: [Line], part: Part) -> List<Fix> {
  proved require are_sorted(part.pieces())
  claim if succeeds { result.size == script.rows(text).size }
  claim if succeeds {
    agree(result) and every fix in result { fix.is_possible(lines.size, part.pieces()) }
  }

  var names = Map<Text, Size>()
  for index, line in lines {
    invariant every _, earlier in names { earlier < lines.size }

    names[unicode.name_key(line.name)] = index
  }

  rows = script.rows(text)
  var found = List<Fix>()
  for row in rows {
    // The fixes so far can all be obeyed together.
    invariant agree(found)
      and every earlier in found { earlier.is_possible(lines.size, part.pieces()) }

    fix = parse_fix(row.text, names, part) catch problem {
      fail Error { number: row.number, problem }
    }

    if find_clash(found, fix) is some((clash, at)) {
      fail Error { number: row.number, problem: :clash(clash, rows[at].number) }
    }

    proof still_agree(found, fix, lines.size, part.pieces().size)
    found.push(fix)
  }

  found
}

fn parse_fix(row: Str, names: Map<Text, Size>, part: Part) -> Fix {
  proved require are_sorted(part.pieces())
  claim if succeeds {
    every line_count: Int {
      if every _, line in names { line < line_count } {
        result.is_possible(line_count, part.pieces())
      }
    }
  }

  (name, some(rest)) = row.cut(':') else {
    if unicode.words(row) is not ["drop", ..] { fail Problem.no_form }
    return :drop(picked(range_in(row.trim_prefix("drop"), part), part))
  }

  line = names.get(unicode.name_key(name)) else fail Problem.unknown_name(unicode.trim(name))
  if unicode.trim(rest) == "none" { return :no_clip(line) }

  :pin(Take { line, span: pinned(range_in(rest, part), part) })
}

fn range_in(text: Str, part: Part) -> Range {
  ranges.parse(text, part.passage.rate) else fail Problem.no_form
}

fn pinned(range: Range, part: Part) -> Span {
  proved require are_sorted(part.pieces())

  // The pin gets every piece of the recording whose middle is in its range, and no other.
  claim fails or every at, piece in part.pieces() {
    (result.first <= at < result.end) == range.has_middle_of(piece.start, piece.end)
  }

  claim fails
    or every piece in part.earlier + part.later { not range.has_middle_of(piece.start, piece.end) }

  span = picked(range, part)
  if part.pieces()[span.first..span.end].first_where(piece => piece.is_marked) is some(piece) {
    fail Problem.marked(piece)
  }

  if part.first_outside(range) is some(piece) { fail Problem.outside(piece) }
  span
}

fn picked(range: Range, part: Part) -> Span {
  proved require are_sorted(part.pieces())

  range.pick(part.pieces(), part.passage.rate) catch problem { fail Problem.bad_range(problem) }
}

// Returns the plainest reason that `fix` can't join the earlier ones, and which of them it's about.
fn find_clash(earlier: [Fix], fix: Fix) -> (Clash, Int)? {
  claim if result is none {
    every other in earlier {
      every clash: Clash { not clash.is_between(other, fix) }
    }
  }

  for clash in Clash.all {
    if earlier.find_where(other => clash.is_between(other, fix)) is some(at) { return (clash, at) }
  }

  none
}

fn Clash.is_between(self, a: Fix, b: Fix) -> Bool {
  match self {
    :same_name => a.line() is some(line) and b.line() == line
    :shared_piece => (a, b) is (:pin(one), :pin(other)) and one.span.overlaps(other.span)
    :pinned_and_dropped =>
      (a, b) is (:pin(kept), :drop(span)) | (:drop(span), :pin(kept)) and kept.span.overlaps(span)
    :out_of_order => (a, b) is (:pin(one), :pin(other))
      and (one.line < other.line) != (one.span.first < other.span.first)
  }
}

pub fn Fix.line(self) -> Size? {
  match self {
    :pin(kept) => kept.line
    :no_clip(line) => line
    :drop(_) => none
  }
}

// The four kinds of clash are all that there are.
proof fn still_agree(earlier: [Fix], fix: Fix, line_count: Size, piece_count: Size) {
  require agree(earlier), fix.fits(line_count, piece_count)
  require every other in earlier {
    other.fits(line_count, piece_count) and every clash: Clash { not clash.is_between(other, fix) }
  }

  claim agree(earlier + [fix])
}
