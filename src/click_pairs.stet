// Finds the clicks that come in twos, and judges what each pair is.
//
// Two loud clicks are a double click, unless they're *pops*, as the "p"s of a sentence can be. An
// echo can fill the time after a click just as speech does, but it dies away.
part of clicks

const max_click_spacing = 600ms

// Speech goes on for at least this long from the start of a pop.
const min_run_on = 110ms

// Speech that only shows this long after a second click is more likely a retake.
const max_run_on = 400ms

// Two clicks in quick succession. They're whole sounds, or spikes.
data Pair { first: Sound, second: Sound }

// Each of these goes by a sound's index. A double click or a soft pair includes any rattle between
// its clicks.
data Pairs {
  double_clicks: Map<Size, Sound>,  // the click that begins the sound's double click
  pops: Map<Size, Sound>,           // the sound's first pop
  soft: Set<Size>,                  // the sounds of pairs that reach the soft click level
}

fn Listener.find_pairs(self) -> Pairs {
  // A sound that's in two pairs goes by the first of them, so the surer kind comes first.
  loud = @pairs_of_sounds(@settings.click_level) + @pairs_of_spikes()
  var double_clicks = Map<Size, Sound>(), pops = Map<Size, Sound>(), soft = Set<Size>()
  for pair in loud {
    if @are_pops(pair) {
      for pop in [pair.first, pair.second] { _ = pops.get_or_insert(@sound_around(pop), pop) }
    } else {
      for at in @sounds_of(pair) { _ = double_clicks.get_or_insert(at, pair.first) }
    }
  }

  for pair in @pairs_of_sounds(@settings.soft_click_level()) { soft.extend(@sounds_of(pair)) }
  Pairs { double_clicks, pops, soft }
}

fn Listener.sounds_of(self, pair: Pair) -> List<Size> {
  (first, last) = (@sound_around(pair.first), @sound_around(pair.second))
  List.filled_by(last + 1 - first, at => first + at)
}

// Returns the clicks that reach `level` and are sounds of their own, with at most a rattle between.
fn Listener.pairs_of_sounds(self, level: Level) -> List<Pair> {
  var pairs = List<Pair>(), last_click: Sound? = none
  for sound in @scan.sounds {
    if not @may_be_rattle(sound) { last_click = none }
    if sound.peak < level or not @has_click_shape(sound) { continue }

    pair = Pair { first: replace(edit last_click, sound) else continue, second: sound }
    if @are_close(pair) { pairs.push(pair) }
  }

  pairs
}

// An echo or speech can join two loud clicks into one long sound, but they're still two spikes.
fn Listener.pairs_of_spikes(self) -> List<Pair> {
  var pairs = List<Pair>(), last_loud: Sound? = none
  for spike in @scan.spikes {
    if not @is_loud(spike) { continue }

    pair = Pair { first: replace(edit last_loud, spike) else continue, second: spike }
    if @is_spike_of_click(pair.first)
        and @is_spike_of_click(pair.second)
        and @are_close(pair)
        and @have_only_rattle_between(pair)
        and not @may_be_syllables(pair) {
      pairs.push(pair)
    }
  }

  pairs
}

fn Listener.are_close(self, pair: Pair) -> Bool {
  pair.second.start - pair.first.start <= @settings.samples_in(max_click_spacing)
}

fn Listener.may_be_rattle(self, sound: Sound) -> Bool { @lasts_at_most(sound, max_click_length) }

fn Listener.have_only_rattle_between(self, pair: Pair) -> Bool {
  (first, last) = (@sound_around(pair.first), @sound_around(pair.second))
  @scan.sounds[min(first + 1, last)..last].all(sound => @may_be_rattle(sound))
}

// Two syllables may have spikes like a click's too. So unless a pair begins its sound, the speaker
// has to have stopped, and a first spike that's as long as a vowel has to be louder than the
// speech.
fn Listener.may_be_syllables(self, pair: Pair) -> Bool {
  Pair { first, second } = pair
  sound = @scan.sounds[@sound_around(first)]
  if @start_of_rise(first) <= sound.start { return false }

  may_be_vowel = not @lasts_at_most(first, max_spike_length) and sound.peak_at < first.start
  may_be_vowel or @has_syllable_among(first, second)
}

// Speech runs between these clicks, and on after the second.
fn Listener.are_pops(self, pair: Pair) -> Bool {
  Pair { first, second } = pair
  @speech_runs_on(first, second.start)
    and @speech_runs_on(second, second.start + @settings.samples_in(max_run_on))
}

// Looks from the click to the sample `limit`, or until the speaker stops. It skips the click's
// first moments, in which an echo may still be building.
fn Listener.speech_runs_on(self, click: Sound, limit: Int) -> Bool {
  var end = click.start
  for sound in @scan.sounds[@sound_around(click)..] {
    if sound.start >= min(limit, end + @settings.samples_in(min_stop)) { break }
    end = sound.end
  }

  start = click.start + @settings.samples_in(max_spike_length)
  end - click.start >= @settings.samples_in(min_run_on)
    and @loudness.has_lasting_speech(start, min(end, limit))
}

// A short word that begins with a pop has a click's shape, but its speech lasts.
fn Listener.is_popped_word(self, sound: Sound) -> Bool {
  sound.length() >= @settings.samples_in(min_run_on)
    and @loudness.has_lasting_speech(sound.start + @settings.samples_in(max_attack), sound.end)
}
