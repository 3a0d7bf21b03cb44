test "reads names, words and lengths, and skips comments and blank lines" {
  expect parse("\u{feff}# Menu\r\n\r\nstart: Go on\r\n roar (3.5s) : Hear: this!\r\n") == [
    Line { number: 3, name: "start", words: "Go on", length: :estimated(510ms) },
    Line { number: 4, name: "roar", words: "Hear: this!", length: :given(3.5s) },
  ]
}

expect parse("# Only a comment\n") fails :no_lines
expect parse("a: One\nTwo") fails :at_line(2, :no_colon)
expect parse("a:  ") fails :at_line(1, :no_words)
expect parse("door: One\nDoor: Two") fails :at_line(2, :repeated_name)
expect parse("a: One\u{2028}b: Two").size == 2
expect parse("tür-2: Zu\nदरवाज़ा: बंद").size == 2

test "any mix of line breaks gives the same lines" {
  breaks = ["\n", "\r\n", "\r", "\u{b}", "\u{c}", "\u{85}", "\u{2028}", "\u{2029}"]
  lines = parse("# Menu{each(breaks)}a: One{each(breaks)}b: Two{each(breaks)}")
  expect lines.map(line => "{line.name} {line.words}") == ["a One", "b Two"]
}

test "a name can't lead to another folder" {
  name = each("", "..", "../a", "a/b", "a\\b", "a b", "a\u{0}")
  expect parse("{name}: Words") fails :at_line(1, :bad_name)
}

test "a length has to be a positive number of seconds" {
  length = each("()", "(2)", "(2s", "(0s)", "(-1s)", "(nans)", "(infs)", "(1e99s)")
  expect parse("a {length}: Words") fails :at_line(1, :bad_length)
}

test "punctuation only adds time between words" {
  expect estimate("...Go on!") == estimate("Go on")
  expect estimate("Go, on") == estimate("Go on") + 150ms
  expect estimate("Go... on") == estimate("Go on") + 350ms
}

expect estimate("42") == 850ms
expect estimate("出口") == 610ms

test "any text is read or refused, and no line is expected to take no time" (
  label: Text,
  words: Text,
) {
  lines = parse("a{label}:{words}") catch _ { return }
  for line in lines {
    match line.length {
      :given(length) | :estimated(length) => expect length > 0s
    }
  }
}
