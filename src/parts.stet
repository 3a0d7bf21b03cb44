// Reads --from and --to, which give the *part* of the recording where the script was read.
import ./audio { Rate }
import ./ranges { Range }

pub table Problem | message: Str {
  bad_from        | "--from has to be a time in seconds, such as 95 or 95.25"
  bad_to          | "--to has to be a time in seconds, such as 95 or 95.25"
  backward        | "--from has to be before --to"
  past_end        | "--from has to be before the recording's end"
}

pub fn parse(from: Str?, to: Str?, sample_count: Size, rate: Rate) -> Range {
  claim if from is none and to is none { succeeds and result == ranges.everything }

  var part = ranges.everything
  if from is some(start) {
    part.start = ranges.parse_time(start, rate) else fail Problem.bad_from
  }

  if to is some(end) {
    part.end = ranges.parse_time(end, rate) else fail Problem.bad_to
    if (part.start, decimals(from else "0")) >= (part.end, decimals(end)) { fail Problem.backward }
  }

  if from is not none and not part.starts_before(sample_count) { fail Problem.past_end }
  part
}

// These order two times that are so close as to share a tick.
fn decimals(time: Str) -> Str {
  digits = time.cut('.').1 else ""
  last = digits.bytes.find_last_where(digit => digit != '0') else return ""
  digits[..last + 1]
}
