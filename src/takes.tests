import ./script
import ./sketch { Event, double_click }

fn takes_of(events: [Event], script_text: Str) -> Text {
  lines = script.parse(script_text)
  text(session.split(lines, sketch.scan(events), sketch.settings))
}

test "lists clips, their pieces and all other speech in order of time" {
  remark: List<Event> = [:quiet(1s), :speech(30s), :quiet(2s)]
  halves: List<Event> = [:speech(1s), :quiet(300ms), :speech(1s), :quiet(2s)]
  events = remark + [:speech(1s), :quiet(2s)] + halves + double_click + [:quiet(1s)] + halves
  expect takes_of(events, "Open (1s): Open\ndoor (2.3s): Locked. Sorry.").lines() == [
    "# Unused 1.00 to 31.00",
    "Open: 33.00 to 34.00",
    "# Discarded 36.00 to 37.00",
    "# Discarded 37.30 to 38.30",
    "door: 41.51 to 43.81",
    "# Piece 41.51 to 42.51",
    "# Piece 42.81 to 43.81",
  ]
}

test "ends with the lines that have no clip, in script order" {
  events: List<Event> = [:quiet(3_600.004s), :speech(992ms), :quiet(1s)]
  expect takes_of(events, "z (9s): Zed\nb (1s): Bee\na (9s): Ay")
    == "b: 3600.00 to 3601.00\nz: none\na: none\n"
  expect takes_of([], "a: Ay") == "a: none\n"
}
