// Judges whether one run is a click.
//
// Loudness alone won't do, since a shouted syllable is as loud as a click and nearly as short. But
// a click peaks as it begins, while a voice takes time to swell. A word that does start abruptly
// keeps its loudness, where a click would die away.
//
// A click that's joined to speech or to an echo is only part of a sound. So the recording is also
// scanned at a level above the echo, where the loud runs are called *spikes*.
part of clicks

const max_attack = 10ms
const instant = 2ms             // This is less than a cycle of a speaking voice.
const max_click_length = 200ms  // This leaves room for an echo.
const max_spike_length = 50ms
const min_stop = 200ms  // The syllables of a sentence come closer than this.

fn Listener.is_loud(self, run: Sound) -> Bool { run.peak >= @settings.click_level }

fn Listener.lasts_at_most(self, run: Sound, length: Duration) -> Bool {
  run.length() <= @settings.samples_in(length)
}

fn Listener.peaks_then_fades(self, run: Sound, attack: Duration) -> Bool {
  run.peak_at - run.start <= @settings.samples_in(attack) and not @loudness.keeps_loudness(run)
}

fn Listener.has_click_shape(self, run: Sound) -> Bool {
  @lasts_at_most(run, max_click_length) and @peaks_then_fades(run, max_attack)
}

fn Listener.is_bare_click(self, sound: Sound) -> Bool {
  @has_click_shape(sound) and not @is_popped_word(sound)
}

fn Listener.may_be_click_with_echo(self, sound: Sound) -> Bool {
  @peaks_then_fades(sound, max_attack) and sound.peak >= @settings.soft_click_level()
}

// A loud echo makes a click's spike longer, but doesn't make it peak any later.
fn Listener.is_spike_of_click(self, spike: Sound) -> Bool {
  @has_click_shape(spike)
    and (@lasts_at_most(spike, max_spike_length) or @peaks_then_fades(spike, instant))
}

fn Listener.is_spike_of_syllable(self, spike: Sound) -> Bool {
  not @lasts_at_most(spike, max_spike_length) and not @is_spike_of_click(spike)
}

// Whether the loud part of a syllable starts among the samples `start..end`.
fn Listener.has_syllable(self, start: Int, end: Int) -> Bool {
  starting_in(@scan.spikes, start, end).any(spike => @is_spike_of_syllable(spike))
}

// Whether a syllable comes between these spikes, or soon after the last.
fn Listener.has_syllable_among(self, first: Sound, last: Sound) -> Bool {
  @has_syllable(first.end, last.end + @settings.samples_in(min_stop))
}

// Nothing near this jump in loudness is over half as loud, but for other clicks.
fn Listener.stands_out(self, jump: Sound) -> Bool {
  reach = @settings.samples_in(min_stop)
  @loudness.runs_above(jump.peak / 2, jump.start - reach, jump.end + reach)
    .all(run => @lasts_at_most(run, max_spike_length) and @has_click_shape(run))
}
