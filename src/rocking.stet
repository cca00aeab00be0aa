// Finds out whether a run's steps keep the ship going to and fro. Long steps that hold her still
// can do that for ever, as with a vent that is just awash, and coupled ones don't.
import ./method { Method }
import ./run { Frame, least_turn }
import ./settings { Settings }

// Rocking makes a long run slow, so it's looked for now and then on the way.
const first_look = 1h
const frames_between_looks = 256

// How many times as far as she strayed she has to have travelled. At the end, one swing is enough
// to spoil her rest. On the way, it takes several to tell rocking from a peak of the lean.
const one_swing = 1.5
const several_swings = 4.0

// Whether the run so far should be given up, and made again with coupled steps.
pub fn spoils(frames: [Frame], settings: Settings, method: Method) -> Bool {
  if method.is_coupled { return false }

  // A rough run isn't asked whether she is at rest, and ends in the one swing of her peak.
  now = frames[frames.size - 1].time
  if now >= settings.until and not method.is_rough() { return has_swung(frames, one_swing) }

  now >= first_look
    and frames.size % frames_between_looks == 0
    and has_swung(frames, several_swings)
}

// Whether she has travelled more than this many times as far as she strayed, in the last tenth of
// the run so far.
fn has_swung(frames: [Frame], times: F64) -> Bool {
  now = frames[frames.size - 1].time
  first = frames.partition_point(frame => frame.time < now - now / 10)
  var travelled = 0.0, strayed = 0.0
  for at in first + 1..frames.size {
    travelled += frames[at].turn_since(frames[at - 1])
    strayed = max(strayed, frames[at].turn_since(frames[first]))
  }

  strayed > least_turn and travelled > strayed * times
}
