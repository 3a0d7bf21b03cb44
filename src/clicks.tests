import ./sketch { Event }

fn roles_of(events: [Event]) -> List<Role> {
  classify(sketch.sounds(events), sketch.click_level, sketch.rate)
}

test "two loud clicks are a marker, up to 600 ms apart" {
  expect roles_of([:click, :quiet(each(20ms, 570ms)), :click]) == [:marker, :marker]
  expect roles_of([:click, :quiet(571ms), :click]) == [:suspect, :suspect]
}

test "a third click, or a rattle between two, is part of the marker" {
  expect roles_of([:click, :quiet(50ms), each(Event.click, Event.tick), :quiet(90ms), :click])
    == [:marker, :marker, :marker]
}

test "two short shouts aren't a marker" {
  expect roles_of([:shout(80ms), :quiet(100ms), :shout(80ms)]) == [:voice, :voice]
}

test "clicks on either side of a word aren't a marker" {
  expect roles_of([:click, :quiet(30ms), :speech(300ms), :quiet(30ms), :click])
    == [:suspect, :voice, :suspect]
}

test "a pair that's a little too soft is suspect, but one soft click isn't" {
  expect roles_of([each(Event.click, Event.soft_click), :quiet(150ms), :soft_click])
    == [:suspect, :suspect]
  expect roles_of([:soft_click, :quiet(150ms), :tick]) == [:tick, :tick]
}
