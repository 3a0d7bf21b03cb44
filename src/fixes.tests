import ./spoken

// There are pieces from 1 to 2 seconds, 3 to 4 and so on. The fourth of the five is marked.
fn fixes_in(text: Str) -> List<Fix> {
  pieces = List.filled_by(5, at => {
    spoken.piece(at, (2 * at + 1) * 8_000, (2 * at + 2) * 8_000, is_marked: at == 3)
  })

  parse(
    text,
    script.parse("open: Open\nTür: Door\ndrop: Drop it"),
    Part(parts.everything, pieces, 8_000),
  )
}

fn refusal(text: Str) -> Text? {
  _ = fixes_in(text) catch Error(e) { return e.message(8_000) }
  none
}

test "reads each form in any order, among comments and blank lines" {
  rows = ["\u{feff}# Round 1", "drop: 9 to 10", "", " TÜR : none ", "drop 5 to 8", "Open:0.9 to 4"]
  expect fixes_in(rows.join(each("\n", "\r\n", "\r", "\u{2028}"))) == [
    :pin(Take { line: 2, span: Span { first: 4, end: 5 } }),
    :no_clip(1),
    :drop(Span { first: 2, end: 4 }),
    :pin(Take { line: 0, span: Span { first: 0, end: 2 } }),
  ]
}

expect fixes_in("").is_empty()

test "drops may overlap" {
  expect fixes_in("drop 1 to 4\ndrop 3 to 6\ndrop 3 to 6").size == 3
}

test "refuses a line in none of the forms" {
  row = each("open", "open:", "open 1 to 2", "open: 1", "drop", "drop1 to 2", "drop none")
  expect refusal("# First\n\n{row}")
    == `fixes line 3: expected "NAME: A to B", "NAME: none" or "drop A to B", with times in seconds`
}

test "refuses a fix that can't be obeyed" {
  expect refusal("shut: none") == `fixes line 1: the script has no line named "shut"`
  label = each("open:", "drop")
  expect refusal("{label} 2 to 1") == "fixes line 1: the range's start has to be before its end"
  expect refusal("{label} 2 to 3")
    == "fixes line 1: the range picks no piece, since none has its middle there"
  expect refusal("{label} 1 to 3.8")
    == "fixes line 1: a time is inside the piece from 3.00 to 4.00. To divide it, try a lower --min-gap"
  expect refusal("open: 5 to 10")
    == "fixes line 1: a double click marks the piece from 7.00 to 8.00, so it can't be used"
}

test "a clash is at the later line, and names the earlier" {
  expect refusal("tür: 3 to 4\n\nopen: {each("none", "1 to 2")}\nOPEN: {each("none", "3 to 4")}")
    == "fixes line 4: fixes line 3 already has a fix for this name"

  for (one, other, clash) in [
    ("open: 1 to 4", "tür: 3 to 6", Clash.shared_piece),
    ("open: 5 to 6", "drop: 1 to 2", Clash.out_of_order),
    ("open: 1 to 6", "drop 3 to 4", Clash.pinned_and_dropped),
  ] {
    message = "fixes line 3: fixes line 1 {clash.reason}"
    expect refusal("{one}\ndrop 9 to 10\n{other}\nnonsense") == message
    expect refusal("{other}\ndrop 9 to 10\n{one}\nnonsense") == message
  }
}
