// Reads a file of fixes, and refuses it unless all of them can be obeyed.
//
//   door: 2.10 to 4.40
//   south: none
//   drop 5 to 6
import unicode
import ./align { Span, Take }
import ./audio { Rate }
import ./ranges { Piece, Range }
import ./script { Line }

pub type Fix = pin(Take) | no_clip(line: Size) | drop(Span)

pub type Problem =
  | no_form
  | unknown_name(Text)
  | bad_range(ranges.Problem)
  | marked(Piece)
  | clash(Clash, earlier: Int)

pub table Clash      | reason: Str {
  same_name          | "already has a fix for this name"
  shared_piece       | "already pins a piece that this line pins"
  pinned_and_dropped | "and this line pick the same piece, which can't be both pinned and dropped"
  out_of_order       | "and this line pin takes that are out of script order"
}

pub data Error { number: Int, problem: Problem }

pub fn Error.message(self, rate: Rate) -> Text {
  reason: Text = match @problem {
    :no_form => `expected "NAME: A to B", "NAME: none" or "drop A to B", with times in seconds`
    :unknown_name(name) => "the script has no line named \"{name}\""
    :bad_range(:backward) => "the range's start has to be before its end"
    :bad_range(:picks_nothing) => "the range picks no piece, since none has its middle there"
    :bad_range(:cuts(piece)) =>
      "a time is inside the piece from {piece.times(rate)}. To divide it, try a lower --min-gap"
    :marked(piece) => "a double click marks the piece from {piece.times(rate)}, so it can't be used"
    :clash(clash, earlier) => "fixes line {earlier} {clash.reason}"
  }

  "fixes line {@number}: {reason}"
}

// Returns a fix for each row of the text, or fails at the first row that's at fault.
pub fn parse(text: Str, lines: [Line], pieces: [Piece], rate: Rate) -> List<Fix> {
  var names = Map<Text, Size>()
  for index, line in lines { names[unicode.name_key(line.name)] = index }

  rows = script.rows(text)
  var found = List<Fix>()
  for row in rows {
    fix = parse_fix(row.text, names, pieces, rate) catch problem {
      fail Error { number: row.number, problem }
    }

    for clash in Clash.all {
      if found.find_where(earlier => clash.is_between(earlier, fix)) is some(at) {
        fail Error { number: row.number, problem: :clash(clash, rows[at].number) }
      }
    }

    found.push(fix)
  }

  found
}

fn parse_fix(row: Str, names: Map<Text, Size>, pieces: [Piece], rate: Rate) -> Fix {
  (name, some(rest)) = row.cut(':') else {
    if unicode.words(row) is not ["drop", ..] { fail Problem.no_form }
    return :drop(picked(row.trim_prefix("drop"), pieces, rate))
  }

  line = names.get(unicode.name_key(name)) else fail Problem.unknown_name(unicode.trim(name))
  if unicode.trim(rest) == "none" { return :no_clip(line) }

  span = picked(rest, pieces, rate)
  if pieces[span.first..span.end].first_where(piece => piece.is_marked) is some(piece) {
    fail Problem.marked(piece)
  }

  :pin(Take { line, span })
}

fn picked(text: Str, pieces: [Piece], rate: Rate) -> Span {
  range = ranges.parse(text, rate) else fail Problem.no_form
  range.pick(pieces, rate) catch problem { fail Problem.bad_range(problem) }
}

fn Clash.is_between(self, a: Fix, b: Fix) -> Bool {
  match self {
    :same_name => a.line() is some(line) and b.line() == line
    :shared_piece => (a, b) is (:pin(one), :pin(other)) and one.span.overlaps(other.span)
    :pinned_and_dropped =>
      (a, b) is (:pin(kept), :drop(span)) | (:drop(span), :pin(kept)) and kept.span.overlaps(span)
    :out_of_order => (a, b) is (:pin(one), :pin(other))
      and (one.line < other.line) != (one.span.first < other.span.first)
  }
}

pub fn Fix.line(self) -> Size? {
  match self {
    :pin(kept) => kept.line
    :no_clip(line) => line
    :drop(_) => none
  }
}
