// File times to the nanosecond, and how they're shown.
import system
import time

// Nanoseconds since 1970. A disk can hold dates that don't fit in 64 bits of them.
pub type Time = i128

pub const second: Time = 1_000_000_000

// The calendar covers the years 0 to 9999.
const first_calendar_second = -62_167_219_200
const last_calendar_second = 253_402_300_799

// Make keeps 34 bits of seconds, which run from 1970 to 2514.
const last_time_in_make: Time = 17_179_869_184 * second - 1

const units: [(Int, Str); 4] = [(86_400, "d"), (3600, "h"), (60, "m"), (1, "s")]

pub fn from_parts(seconds: Int, nanos: Int) -> Time { i128(seconds) * second + nanos }

pub fn from_file_time(stored: system.FileTime) -> Time {
  from_parts(stored.seconds, stored.subsecond_nanos)
}

// Make takes any time that it can't hold, even one before 1970, for the last that it can.
pub fn as_make_reads(stored: Time) -> Time {
  if 0 <= stored <= last_time_in_make { stored } else { last_time_in_make }
}

fn fraction(at: Time) -> Time { (at % second + second) % second }

// A time with no fraction was almost surely cut short, by a disk, an archive or a copy.
pub fn is_rounded(at: Time) -> Bool { fraction(at) == 0 }

pub fn round_down(at: Time) -> Time { at - fraction(at) }

pub fn round_up(at: Time) -> Time {
  claim at <= result < at + second and result % second == 0

  round_down(at + second - 1)
}

// Whether something stamped `stamp` may really have happened after `other`, though it doesn't look
// later. Equal stamps give no order, and a rounded one stands for any moment in its second.
pub fn may_be_later(stamp: Time, other: Time) -> Bool {
  // Rounding a later time down, or both times, can never hide it from this test.
  claim every real: Time {
    if real > other and stamp == real - real.floor_mod(second) { stamp > other or result }
  }

  stamp == other or stamp == round_down(other)
}

// Shows a time in UTC with nothing lost, so two times look the same only if they are.
pub fn show(at: Time) -> Text {
  seconds = round_down(at) / second
  decimals = if is_rounded(at) { "" } else { ".{Int(fraction(at)).zero_pad(9)}" }
  if not first_calendar_second <= seconds <= last_calendar_second { return "@{seconds}{decimals}" }

  whole = time.Timestamp.of(Moment.from_seconds(Int(seconds))).format_fixed(0)
  "{whole.trim_suffix("Z")}{decimals}Z"
}

// The seconds in a span, rounded up so that two units show them all.
fn rough_seconds(span: Time) -> i128 {
  require span > 0
  claim result * second >= span

  seconds = round_up(span) / second
  step: i128 = if seconds < 3600 { 1 } else if seconds < 86_400 { 60 } else { 3600 }
  (seconds + step - 1) / step * step
}

// Shows a span in its two largest units, and never as shorter than it is.
pub fn show_span(span: Time) -> Text {
  require span > 0

  seconds = rough_seconds(span)
  largest = units.find_where(((size, _)) => size <= seconds) else panic("a span is at least 1s")
  (size, name) = units[largest]
  var text = "{seconds / size}{name}"
  if units.get(largest + 1) is some((next_size, next_name)) and seconds % size >= next_size {
    text.add(" {seconds % size / next_size}{next_name}")
  }

  text
}
