// Reads the script, and estimates how long each of its lines takes to say.
//
//   # A comment
//   door_locked: The door is locked. Find the key.
//   dragon_roar (3.5s): Raaargh!
import unicode

// These suit about 160 English words a minute. The matcher measures the speaker's own pace.
const line_ms = 250
const letter_ms = 65
const digit_ms = 300
const wide_letter_ms = 180  // A Chinese, Japanese or Korean character is about a syllable.
const comma_ms = 150
const sentence_break_ms = 350

pub type Length =
  | given(Duration)      // by the script
  | estimated(Duration)  // from the words, at an ordinary pace

pub data Line {
  number: Int,  // as an editor counts the file's lines
  name: Text,
  words: Text,
  length: Length,
}

pub table Problem | message: Str {
  no_colon        | "expected a name, a colon and the words"
  bad_name        | "a name needs letters, digits, hyphens or underscores, and nothing else"
  repeated_name   | "an earlier line has the same name, ignoring case"
  bad_length      | "a length has to be a positive number of seconds, as in (2.5s)"
  no_words        | "there are no words after the colon"
}

pub type Error = no_lines | at_line(Int, Problem)

pub Error is Shown {
  fn text(self) -> Text {
    match self {
      :no_lines => "the script has no lines"
      :at_line(number, problem) => "script line {number}: {problem.message}"
    }
  }
}

pub fn parse(text: Str) -> List<Line> {
  var lines = List<Line>(), names = Set<Text>()
  for row in rows(text) {
    line = parse_line(row.text, row.number) catch problem {
      fail Error.at_line(row.number, problem)
    }

    // Names become file names, and many disks ignore case.
    key = unicode.name_key(line.name)
    if names.has(key) { fail Error.at_line(line.number, :repeated_name) }
    names.add(key)
    lines.push(line)
  }

  if lines.is_empty() { fail Error.no_lines }
  lines
}

pub data Row {
  number: Int,  // as an editor counts the file's lines
  text: Text,
}

// Returns a file's lines, trimmed, apart from blank ones and comments.
pub fn rows(text: Str) -> List<Row> {
  var found = List<Row>()
  for index, untrimmed in with_plain_breaks(text.trim_prefix("\u{feff}")).lines() {
    row = unicode.trim(untrimmed)
    if row.is_empty() or row.starts_with("#") { continue }
    found.push(Row { number: index + 1, text: row })
  }

  found
}

// Word processors and old Macs have line breaks of their own.
fn with_plain_breaks(text: Str) -> Text {
  var plain: Text = text
  for other in ["\r\n", "\r", "\u{b}", "\u{c}", "\u{85}", "\u{2028}", "\u{2029}"] {
    plain = plain.replace(other, "\n")
  }

  plain
}

fn parse_line(row: Str, number: Int) -> Line {
  (label, some(rest)) = row.cut(':') else fail Problem.no_colon
  (padded_name, given) = label.cut('(')
  name = padded_name.trim()
  if name.is_empty() or not name.char_list().all(is_name_char) { fail Problem.bad_name }

  words = unicode.trim(rest)
  if words.is_empty() { fail Problem.no_words }

  length: Length = if given is some(text) {
    :given(parse_length(text) else fail Problem.bad_length)
  } else {
    :estimated(estimate(words))
  }

  Line { number, name, words, length }
}

fn is_name_char(c: Char) -> Bool {
  unicode.is_letter(c) or unicode.is_digit(c) or c is '_' | '-' or is_accent(c)
}

fn is_accent(c: Char) -> Bool { unicode.category(c).label.starts_with("M") }

// Reads what follows the opening parenthesis, such as "2.5s)".
fn parse_length(text: Str) -> Duration? {
  seconds = try (try text.trim().strip_suffix("s)")).trim().to_float()
  Duration.from_ms(try (seconds * 1000.0).round().to_int(1, Int.max_value()))
}

fn estimate(words: Str) -> Duration {
  // Punctuation only takes time between words, and several marks together make one pause.
  var spoken_ms = 0, pause_ms = 0
  for c in words.chars {
    ms = ms_to_say(c)
    if ms > 0 {
      spoken_ms += pause_ms + ms
      pause_ms = 0
    } else if spoken_ms > 0 {
      pause_ms = max(pause_ms, ms_to_pause(c))
    }
  }

  Duration.from_ms(line_ms + spoken_ms)
}

fn ms_to_say(c: Char) -> Int {
  if unicode.is_digit(c) { return digit_ms }
  if not unicode.is_letter(c) { return 0 }
  if unicode.char_width(c) == 2 { wide_letter_ms } else { letter_ms }
}

table ms_to_pause(c: Char) -> Int {
  '.' or '!' or '?' or '…' or '。' or '！' or '？' => sentence_break_ms
  ',' or ';' or ':' or '—' or '、' or '，' => comma_ms
  else                                     => 0
}
