// How long an attempt, a test or a suite took. Whatever has nothing to add up has no time, which is
// `none` and differs from 0.

const second = 1_000_000
const longest = 1_000_000_000 * second

// A time in microseconds. Whole numbers keep every sum exact.
pub type Time = Int where 0 <= it <= longest

// The time of an attempt, from readings of the caller's clock.
pub fn between(start: Duration?, end: Duration?) -> Time? {
  claim if start is some(from) and end is some(to) {
    result is some(time) and time == limited(max(to.micros() - from.micros(), 0))
  } else {
    result is none
  }

  ((try end) - (try start)).micros().clamp(0, longest)
}

pub fn plus(first: Time?, other: Time?) -> Time? {
  claim (result is none) == (first is none and other is none)
  claim (result else 0) == limited((first else 0) + (other else 0))

  if first is some(a) and other is some(b) { min(a + b, longest) } else { first else other }
}

pub fn in_seconds(time: Time) -> Text {
  claim result == spelled(time)

  "{time / second}.{(time % second).zero_pad(6)}"
}

// The claims above are written in terms of these definitions.

// Anything over 1,000,000,000 seconds is exactly that.
pub spec fn limited(micros: Int) -> Int { min(micros, 1_000_000_000_000_000) }

// Seconds, in plain digits with six decimals.
pub spec fn spelled(micros: Int) -> [u8] {
  signed_decimal(micros / 1_000_000) + "." + zero_padded(micros % 1_000_000, 6)
}
