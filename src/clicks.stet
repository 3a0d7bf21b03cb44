// Tells clicks from speech, and finds the double clicks that mark a take for discarding.
//
// click_shapes.stet judges one run at a time, and click_pairs.stet finds and judges the clicks that
// come in twos. This file gives each sound its role from what they find.
part click_pairs
part click_shapes

import ./envelope { Envelope }
import ./runs { Level, Scan, Sound }
import ./tuning { Settings }

// A soft sound that runs into a double click is only a rustle if it's shorter than this.
const min_murmur_length = 300ms

const max_dry_click = 80ms  // This leaves no room for a word.

pub type Role =
  | voice                  // anything that isn't shaped like a click
  | tick                   // a soft click, such as a lip smack or a "t"
  | stray_click            // a loud click with no partner, or part of a pair that's too soft
  | voice_or_click         // speech that may have a click that was meant for the take before it
  | voice_with_late_click  // speech with a click that's too far in to be meant for that take
  | marker                 // part of a loud double click
  | marked_voice           // speech that runs into a loud double click, or whose echo does
  | marked_murmur          // the same, but so soft that it may be a long rustle

pub fn Role.has_voice(self) -> Bool {
  self is :voice | :voice_or_click | :voice_with_late_click | :marked_voice | :marked_murmur
}

pub fn Role.has_marker(self) -> Bool { self is :marker | :marked_voice | :marked_murmur }

// A word that starts in the echo of a double click is part of its sound, and is left out with it.
pub fn may_hide_word(sound: Sound, role: Role, settings: Settings) -> Bool {
  role.has_marker() and sound.length() > settings.samples_in(max_dry_click)
}

// All that a sound is judged by.
data Listener { scan: read Scan, loudness: Envelope, settings: Settings }

// Returns the role of each sound.
pub fn classify(scan: Scan, settings: Settings) -> List<Role> {
  claim result.size == scan.sounds.size

  listener = Listener { scan, loudness: Envelope { peaks: scan.peaks, settings }, settings }
  pairs = listener.find_pairs()
  with_final_clicks = listener.find_final_clicks()
  List.filled_by(scan.sounds.size, at => listener.role_of(at, pairs, with_final_clicks))
}

// The first rule that fits decides. A double click comes first, since only it discards anything.
// Then comes what the sound is as a whole, and last what may be hidden in a voice.
fn Listener.role_of(self, at: Size, pairs: Pairs, with_final_clicks: Set<Size>) -> Role {
  sound = @scan.sounds[at]
  if pairs.double_clicks.get(at) is some(click) { return @role_in_double_click(sound, click) }

  is_in_soft_pair = pairs.soft.has(at)
  if @is_bare_click(sound) {
    return if is_in_soft_pair or @is_loud(sound) { :stray_click } else { :tick }
  }

  // A soft pair may be the consonants of a word like "kick", so a voice there stays speech.
  if is_in_soft_pair or @may_be_click_with_echo(sound) { return :voice_or_click }

  // A pop is known to be part of the speech, even if it also looks like a final click.
  if pairs.pops.get(at) is some(pop) { return @role_around_click(sound, pop) }
  if with_final_clicks.has(at) { return :voice_or_click }
  if @first_click_over_speech(sound) is some(click) { return @role_around_click(sound, click) }
  :voice
}

// Judges a sound by what it has before `click`, which begins a double click.
fn Listener.role_in_double_click(self, sound: Sound, click: Sound) -> Role {
  if @has_syllable(sound.start, click.start) { return :marked_voice }
  if click.start - sound.start < @settings.samples_in(min_murmur_length) { return :marker }

  swells = starting_in(@scan.swells, sound.start, @start_of_rise(click))
  if swells.is_empty() { :marker } else { :marked_murmur }
}

// If the click begins the speech, it may have been meant for the take before.
fn Listener.role_around_click(self, sound: Sound, click: Sound) -> Role {
  earlier = @loudness.runs_above(@settings.swell_level(), sound.start, @start_of_rise(click))
  if earlier.is_empty() { :voice_or_click } else { :voice_with_late_click }
}

// A click makes a swell of its own as it rises, which mustn't be taken for speech.
fn Listener.start_of_rise(self, click: Sound) -> Int {
  click.start - @settings.samples_in(max_attack)
}

// Returns the sounds that have a *final click*, which is a loud spike that may be a click, and that
// no syllable soon follows.
fn Listener.find_final_clicks(self) -> Set<Size> {
  var found = Set<Size>()
  for spike in @scan.spikes {
    if not @is_loud(spike) { continue }
    may_be_click = @is_spike_of_click(spike) or @peaks_then_fades(spike, instant)
    if may_be_click and not @has_syllable_among(spike, spike) { found.add(@sound_around(spike)) }
  }

  found
}

// A click over loud speech has no spike of its own, so it's compared with the speech around it.
fn Listener.first_click_over_speech(self, sound: Sound) -> Sound? {
  if not @is_loud(sound) { return none }
  jumps = @loudness.jumps(sound, @settings.click_level, max_attack)
  jumps.first_where(jump => @stands_out(jump))
}

// The click level is above the quiet level, so the peak of a loud run is always in some sound.
fn Listener.sound_around(self, run: Sound) -> Size {
  @scan.sounds.partition_point(sound => sound.end <= run.peak_at)
}

fn starting_in(runs: [Sound], start: Int, end: Int) -> [Sound] {
  later = runs[runs.partition_point(run => run.start < start)..]
  later[..later.partition_point(run => run.start < end)]
}
