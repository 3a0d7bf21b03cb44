fn of_ten_seconds(from: Str?, to: Str?) -> Range { parse(from, to, 80_000, 8_000) }

test "the times are written as in the fixes, and default to the recording's ends" {
  expect of_ten_seconds(none, none) == ranges.everything
  expect of_ten_seconds("02.50", "95") == ranges.parse("2.5 to 95", 8_000)
  expect of_ten_seconds(none, "6") == ranges.parse("0 to 6", 8_000)
  expect of_ten_seconds("6", none).end == ranges.everything.end
}

test "a time that's badly written is blamed on its option" {
  time = each("", " 1", "-1", "+1", "1.", ".5", "1.2.3", "1e3", "1,5", "1s", "0:01", "inf")
  expect of_ten_seconds(time, "9") fails :bad_from
  expect of_ten_seconds("0", time) fails :bad_to
}

test "the start has to be before the end, by however little" {
  expect of_ten_seconds("6", each("6", "6.0", "5.9")) fails :backward
  expect of_ten_seconds(none, "0.0") fails :backward
  expect of_ten_seconds("6.000000002", each("6.000000001", "6.0000000020")) fails :backward
  _ = of_ten_seconds("6.000000002", "6.0000000021")
}

test "only a start that's given has to be before the recording's end" {
  expect of_ten_seconds(each("10", "10.000000001", "99999999999999999999999"), none) fails :past_end
  _ = of_ten_seconds("9.999999999", "99999999999999999999999")
  expect parse("0", none, 0, 8_000) fails :past_end
  expect parse(none, none, 0, 8_000) == ranges.everything
  _ = parse(none, "1", 0, 8_000)
}
