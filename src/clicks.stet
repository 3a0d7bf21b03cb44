// Tells clicks from speech, and finds the double clicks that mark a take for discarding.
//
// Loudness alone won't do, since a shouted syllable is as loud as a click and nearly as short. But
// a click peaks as it begins, while a voice takes time to swell. A word that does start abruptly
// keeps its loudness, where a click would die away.
//
// A room's echo can join two clicks into one long sound. So the recording is also scanned at a
// level above the echo, where the loud runs are called *spikes*. Soft speech can join two
// popped "p"s in the same way, but it doesn't die away after each.
import ./audio { Rate, samples_in }
import ./envelope { Envelope }
import ./runs { Level, Scan, Sound }
import ./tuning { Settings }

const max_attack = 10ms
const instant = 2ms             // This is less than a cycle of a speaking voice.
const max_click_length = 200ms  // This leaves room for an echo.
const max_spike_length = 50ms
const max_click_spacing = 600ms
const min_stop = 200ms  // The syllables of a phrase come closer than this.

// Speech goes on for at least this long from the start of a pop.
const min_run_on = 110ms

// Speech that only shows this long after a second click is more likely a retake.
const max_run_on = 400ms

// A soft sound that runs into a double click is only a rustle if it's shorter than this.
const min_murmur_length = 300ms

pub type Role =
  | voice          // anything that isn't shaped like a click
  | tick           // a soft click, such as a lip smack or a "t"
  | suspect        // a loud click with no partner, or part of a pair that's a little too soft
  | marker         // part of a loud double click
  | suspect_voice  // speech with a click in it, or a click with a long echo
  | clicked_voice  // speech with a click in it, which is too late to be meant for the take before
  | marked_voice   // speech that runs into a loud double click, or whose echo does
  | marked_murmur  // the same, but so soft that it may be a long rustle

pub fn Role.has_voice(self) -> Bool {
  self is :voice | :suspect_voice | :clicked_voice | :marked_voice | :marked_murmur
}

pub fn Role.has_marker(self) -> Bool { self is :marker | :marked_voice | :marked_murmur }

// Returns the role of each sound.
pub fn classify(scan: Scan, settings: Settings) -> List<Role> {
  claim result.size == scan.sounds.size

  Scan { sounds, spikes, peaks, .. } = scan
  loudness = Envelope { peaks, settings }
  click_level = settings.click_level
  var roles = sounds.map(sound => role_alone(sound, click_level, loudness))
  mark_pairs(sounds, settings.soft_click_level(), loudness, :suspect, edit roles)
  mark_pairs(sounds, click_level, loudness, :marker, edit roles)
  mark_echoing_pairs(scan, click_level, loudness, edit roles)
  suspect_hidden_clicks(sounds, spikes, click_level, loudness, edit roles)
  suspect_clicks_over_speech(sounds, click_level, loudness, edit roles)
  roles
}

fn role_alone(sound: Sound, click_level: Level, loudness: Envelope) -> Role {
  if is_click(sound, loudness) and not is_popped_word(sound, loudness) {
    return if sound.peak >= click_level { :suspect } else { :tick }
  }

  may_be_echo =
    is_struck(sound, max_attack, loudness) and sound.peak >= loudness.settings.soft_click_level()
  if may_be_echo { :suspect_voice } else { :voice }
}

fn is_click(sound: Sound, loudness: Envelope) -> Bool {
  sound.length() <= samples_in(max_click_length, loudness.settings.rate)
    and is_struck(sound, max_attack, loudness)
}

fn is_popped_word(sound: Sound, loudness: Envelope) -> Bool {
  sound.length() >= samples_in(min_run_on, loudness.settings.rate)
    and loudness.has_lasting_speech(
      sound.start + samples_in(max_attack, loudness.settings.rate),
      sound.end,
    )
}

// It peaks within `attack`, and then fades.
fn is_struck(sound: Sound, attack: Duration, loudness: Envelope) -> Bool {
  sound.peak_at - sound.start <= samples_in(attack, loudness.settings.rate)
    and not loudness.keeps_loudness(sound)
}

// Gives `role` to each two clicks in quick succession that reach `level`, and to any rattle between
// them. But a soft pair may be the consonants of a word like "kick", so a voice there stays speech.
fn mark_pairs(sounds: [Sound], level: Level, loudness: Envelope, role: Role, edit roles: [Role]) {
  require roles.size == sounds.size

  rate = loudness.settings.rate
  var last_click: Size? = none
  for at, sound in sounds {
    if sound.length() > samples_in(max_click_length, rate) { last_click = none }
    if sound.peak < level or not is_click(sound, loudness) { continue }

    if last_click is some(first)
        and are_close(sounds[first], sound, rate)
        and not (role is :marker and are_pops(sounds[first], sound, sounds, loudness)) {
      for edit had in roles[first..at + 1] {
        had = if role is :suspect and had.has_voice() { :suspect_voice } else { role }
      }
    }

    last_click = at
  }
}

// Two syllables may have sharp spikes too. So unless a pair begins its sound, the speaker has to
// have stopped, and a first spike that's as long as a vowel has to be louder than the speech.
fn mark_echoing_pairs(scan: Scan, level: Level, loudness: Envelope, edit roles: [Role]) {
  Scan { sounds, spikes, .. } = scan
  rate = loudness.settings.rate
  var last_loud: Size? = none
  for at, second in spikes {
    if second.peak < level { continue }
    first = spikes[replace(edit last_loud, at) else continue]
    if not (is_sharp(first, loudness)
        and is_sharp(second, loudness)
        and are_close(first, second, rate)) {
      continue
    }

    (from, to) = (sound_around(first, sounds), sound_around(second, sounds))
    between = sounds[min(from + 1, to)..to]
    if between.any(sound => sound.length() > samples_in(max_click_length, rate)) { continue }

    if first.start - sounds[from].start > samples_in(max_attack, rate) {
      may_be_vowel = not is_brief(first, rate) and sounds[from].peak_at < first.start
      if may_be_vowel or speech_goes_on(spikes, first, second, loudness) { continue }
    }

    if are_pops(first, second, sounds, loudness) {
      suspect_click(first, sounds, loudness, edit roles)
      suspect_click(second, sounds, loudness, edit roles)
      continue
    }

    roles[from + 1..to + 1].fill(:marker)
    if roles[from].has_marker() { continue }
    roles[from] = role_with_marker(sounds[from], first, scan, loudness)
  }
}

// Speech runs between these clicks, and on after the second.
fn are_pops(first: Sound, second: Sound, sounds: [Sound], loudness: Envelope) -> Bool {
  speech_runs_on(first, second.start, sounds, loudness)
    and speech_runs_on(
      second,
      second.start + samples_in(max_run_on, loudness.settings.rate),
      sounds,
      loudness,
    )
}

// Looks from the click to the sample `limit`, or until the speaker stops. It skips the click's
// first moments, in which an echo may still be building.
fn speech_runs_on(click: Sound, limit: Int, sounds: [Sound], loudness: Envelope) -> Bool {
  rate = loudness.settings.rate
  var end = click.start
  for sound in sounds[sound_around(click, sounds)..] {
    if sound.start >= min(limit, end + samples_in(min_stop, rate)) { break }
    end = sound.end
  }

  end - click.start >= samples_in(min_run_on, rate)
    and loudness.has_lasting_speech(
      click.start + samples_in(max_spike_length, rate),
      min(end, limit),
    )
}

// Notes a click in speech. If it begins that speech, it may have been meant for the take before.
fn suspect_click(click: Sound, sounds: [Sound], loudness: Envelope, edit roles: [Role]) {
  at = sound_around(click, sounds)
  if roles[at] is not :voice { return }
  rise = click.start - samples_in(max_attack, loudness.settings.rate)
  is_first = loudness.runs_above(loudness.settings.swell_level(), sounds[at].start, rise).is_empty()
  roles[at] = if is_first { :suspect_voice } else { :clicked_voice }
}

// Judges a sound by what it has before `click`, which begins a double click.
fn role_with_marker(sound: Sound, click: Sound, scan: Scan, loudness: Envelope) -> Role {
  rate = loudness.settings.rate
  if has_syllable(scan.spikes, sound.start, click.start, loudness) { return :marked_voice }
  if click.start - sound.start < samples_in(min_murmur_length, rate) { return :marker }

  // The click makes a swell of its own as it rises.
  swells = starting_in(scan.swells, sound.start, click.start - samples_in(max_attack, rate))
  if swells.is_empty() { :marker } else { :marked_murmur }
}

// Finds the loud clicks that are inside a longer sound, and in no marker.
fn suspect_hidden_clicks(
  sounds: [Sound],
  spikes: [Sound],
  level: Level,
  loudness: Envelope,
  edit roles: [Role],
) {
  for spike in spikes {
    if spike.peak < level { continue }
    may_be_click = is_sharp(spike, loudness) or is_struck(spike, instant, loudness)
    if not may_be_click or speech_goes_on(spikes, spike, spike, loudness) { continue }

    edit role = roles[sound_around(spike, sounds)]
    if role is :voice { role = :suspect_voice }
  }
}

// A click over loud speech has no spike of its own, so it's compared with the speech around it.
fn suspect_clicks_over_speech(
  sounds: [Sound],
  level: Level,
  loudness: Envelope,
  edit roles: [Role],
) {
  for sound in sounds {
    if sound.peak < level { continue }
    for jump in loudness.jumps(sound, level, max_attack) {
      if stands_out(jump, loudness) { suspect_click(jump, sounds, loudness, edit roles) }
    }
  }
}

// Nothing near it is over half as loud, but for other clicks.
fn stands_out(jump: Sound, loudness: Envelope) -> Bool {
  reach = samples_in(min_stop, loudness.settings.rate)
  loudness.runs_above(jump.peak / 2, jump.start - reach, jump.end + reach)
    .all(run => is_brief(run, loudness.settings.rate) and is_click(run, loudness))
}

// A loud echo makes a click's spike longer, but doesn't make it peak any later.
fn is_sharp(spike: Sound, loudness: Envelope) -> Bool {
  is_click(spike, loudness)
    and (is_brief(spike, loudness.settings.rate) or is_struck(spike, instant, loudness))
}

fn is_brief(spike: Sound, rate: Rate) -> Bool {
  spike.length() <= samples_in(max_spike_length, rate)
}

// Whether a syllable comes between these spikes, or soon after the last.
fn speech_goes_on(spikes: [Sound], first: Sound, last: Sound, loudness: Envelope) -> Bool {
  has_syllable(spikes, first.end, last.end + samples_in(min_stop, loudness.settings.rate), loudness)
}

// Whether the loud part of a syllable starts among the samples `start..end`.
fn has_syllable(spikes: [Sound], start: Int, end: Int, loudness: Envelope) -> Bool {
  starting_in(spikes, start, end)
    .any(spike => not is_brief(spike, loudness.settings.rate) and not is_sharp(spike, loudness))
}

pub fn starting_in(runs: [Sound], start: Int, end: Int) -> [Sound] {
  later = runs[runs.partition_point(run => run.start < start)..]
  later[..later.partition_point(run => run.start < end)]
}

fn are_close(first: Sound, second: Sound, rate: Rate) -> Bool {
  second.start - first.start <= samples_in(max_click_spacing, rate)
}

// The click level is above the quiet level, so the peak of a loud spike is always in some sound.
fn sound_around(spike: Sound, sounds: [Sound]) -> Size {
  sounds.partition_point(sound => sound.end <= spike.peak_at)
}
