// Tells clicks from speech, and finds the double clicks that mark a take for discarding.
//
// Loudness alone won't do, since a shouted syllable is as loud as a click and nearly as short. But
// a click peaks as it begins, while a voice takes time to swell.
import ./audio { Rate, samples_in }
import ./runs { Level, Sound }

const max_attack = 10ms
const max_click_length = 200ms  // This leaves room for an echo.
const max_click_spacing = 600ms

// A pair of clicks that's within 12 dB of the click level may have been meant as a marker.
const soft_click_ratio = 4

pub type Role =
  | voice    // anything that isn't shaped like a click
  | tick     // a soft click, such as a lip smack or a "t"
  | suspect  // a loud click with no partner, or part of a pair that's a little too soft
  | marker   // part of a loud double click

// Returns the role of each sound.
pub fn classify(sounds: [Sound], click_level: Level, rate: Rate) -> List<Role> {
  claim result.size == sounds.size

  var roles = sounds.map(sound => role_alone(sound, click_level, rate))
  mark_pairs(sounds, click_level / soft_click_ratio, rate, :suspect, edit roles)
  mark_pairs(sounds, click_level, rate, :marker, edit roles)
  roles
}

fn role_alone(sound: Sound, click_level: Level, rate: Rate) -> Role {
  if not is_click(sound, rate) { return :voice }
  if sound.peak >= click_level { :suspect } else { :tick }
}

fn is_click(sound: Sound, rate: Rate) -> Bool {
  sound.length() <= samples_in(max_click_length, rate)
    and sound.peak_at - sound.start <= samples_in(max_attack, rate)
}

// Gives `role` to each two clicks in quick succession that reach `level`, and to any rattle between
// them.
fn mark_pairs(sounds: [Sound], level: Level, rate: Rate, role: Role, edit roles: [Role]) {
  require roles.size == sounds.size

  var last_click: Size? = none
  for at, sound in sounds {
    if sound.length() > samples_in(max_click_length, rate) { last_click = none }
    if sound.peak < level or not is_click(sound, rate) { continue }

    if last_click is some(first)
        and sound.start - sounds[first].start <= samples_in(max_click_spacing, rate) {
      roles[first..at + 1].fill(role)
    }

    last_click = at
  }
}
