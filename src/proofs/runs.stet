// The plain scan's lemmas, for all three levels at once.
part of runs

proof fn Scanner.chunks_add_up(self, scan: Scan, first: [u8], second: [u8]) {
  require first.size % sample_bytes == 0
  claim @adds_up(@quiet_level, scan.sounds, first, second, scan.sample_count)
  claim @adds_up(@swell_level, scan.swells, first, second, scan.sample_count)
  claim @adds_up(@spike_level, scan.spikes, first, second, scan.sample_count)

  levels_add_up(first, second)
  (a, b) = (levels_in(first), levels_in(second))
  @rule(@quiet_level).chunks_add_up(as_runs(scan.sounds), a, b, scan.sample_count)
  @rule(@swell_level).chunks_add_up(as_runs(scan.swells), a, b, scan.sample_count)
  @rule(@spike_level).chunks_add_up(as_runs(scan.spikes), a, b, scan.sample_count)
}

spec fn Scanner.adds_up(
  self,
  level: Level,
  runs: [Sound],
  first: [u8],
  second: [u8],
  offset: Int,
) -> Bool {
  halfway = @rule(level).continued(as_runs(runs), levels_in(first), offset)
  @rule(level).continued(as_runs(runs), levels_in(first + second), offset)
    == @rule(level).continued(halfway, levels_in(second), offset + first.size / sample_bytes)
}

proof fn Scanner.padding_adds_nothing(self, scan: Scan, raw: [u8], zeros: [u8]) {
  require raw.size % sample_bytes == 0, every byte in zeros { byte == 0 }
  claim every after: Scan {
    @continues(scan, raw + zeros, after) == @continues(scan, raw, after)
  }

  @chunks_add_up(scan, raw, zeros)
}

proof fn Scanner.still_matches(self, before: Scan, raw: [u8], after: Scan) {
  require @continues(before, raw, after)
  require after.sample_count * sample_bytes == before.sample_count * sample_bytes + raw.size
  claim if @is_spaced(before) { @is_spaced(after) }
  claim every earlier: List<u8> {
    if @matches_plain(before, earlier) { @matches_plain(after, earlier + raw) }
  }

  prove every earlier: List<u8> {
    if @matches_plain(before, earlier) { @matches_plain(after, earlier + raw) }
  } by {
    @chunks_add_up(Scan {}, earlier, raw)
  }

  @rule(@quiet_level).stay_apart(as_runs(before.sounds), levels_in(raw), before.sample_count)
}

proof fn Scanner.stretches_join(self, before: Scan, later: Scan, after: Scan) {
  require as_runs(after.sounds)
    == all_joined(as_runs(before.sounds), as_runs(later.sounds), before.sample_count, @min_quiet)
  require as_runs(after.swells)
    == all_joined(as_runs(before.swells), as_runs(later.swells), before.sample_count, @min_quiet)
  require as_runs(after.spikes)
    == all_joined(as_runs(before.spikes), as_runs(later.spikes), before.sample_count, @min_quiet)
  require after.sample_count == before.sample_count + later.sample_count
  claim if @is_spaced(before) and @is_spaced(later) { @is_spaced(after) }
  claim every earlier: List<u8> {
    every raw: List<u8> {
      if @matches_plain(before, earlier) and @matches_plain(later, raw) {
        @matches_plain(after, earlier + raw)
      }
    }
  }

  prove every raw: List<u8> {
    if @matches_plain(later, raw) {
      every earlier: List<u8> {
        if @matches_plain(before, earlier) { @matches_plain(after, earlier + raw) }
      }
    }
  } by {
    @rule(@quiet_level).stretches_join(as_runs(before.sounds), levels_in(raw), before.sample_count)
    @rule(@swell_level).stretches_join(as_runs(before.swells), levels_in(raw), before.sample_count)
    @rule(@spike_level).stretches_join(as_runs(before.spikes), levels_in(raw), before.sample_count)
    @still_matches(before, raw, after)
  }

  (runs, offset) = (as_runs(before.sounds), before.sample_count)
  plain_scan.joined_stay_apart(runs, as_runs(later.sounds), offset, later.sample_count, @min_quiet)
}
