// How numbers and endings are written in the reports.
import ./balance { Loss }
import ./run { Centidegrees }
import ./ship { cubic_metres }

// Times are printed and compared in tenths of a second.
pub fn tenths(time: Duration) -> Int { (time + 50ms) / 100ms }

// As in 1:02:03.4.
pub fn clock(time: Duration) -> Text {
  count = tenths(time)
  "{count / 36_000}:{(count / 600 % 60).zero_pad(2)}:{(count / 10 % 60).zero_pad(2)}.{count % 10}"
}

pub fn degrees(angle: Centidegrees) -> Text {
  "{angle.abs() / 100}.{(angle.abs() % 100).zero_pad(2)}°"
}

// An angle and the side that's down.
pub fn tilt(angle: Centidegrees, positive: Str, negative: Str) -> Text {
  if angle == 0 {
    "level"
  } else {
    "{degrees(angle)} {if angle > 0 { positive } else { negative }}"
  }
}

pub fn heel(angle: Centidegrees) -> Text { tilt(angle, "stbd", "port") }

pub fn volume(millilitres: Int) -> Text { cubic_metres(millilitres).to_fixed(1) }

pub table loss(kind: Loss) -> Str {
  :sinks    => "sinks"
  :capsizes => "capsizes"
  :plunges  => "goes down by one end"
}

expect clock(3_723_449ms) == "1:02:03.4"
expect clock(59_950ms) == "0:01:00.0"
expect [heel(-5), heel(0), heel(1230)] == ["0.05° port", "level", "12.30° stbd"]
