// Lengths of time as people write and read them, such as "1h 30m".
import time
import ./basics { Seconds }

// A century. This keeps sums of times far from overflowing.
const longest = 100 * 365 * 86_400

pub data Span { seconds: Seconds } where 0 <= seconds <= longest

pub Span is Shown {
  fn text(self) -> Text { describe(@seconds) }
}

pub Span is FromText {
  misfit = range_from(0)

  fn read(text: Str) -> Span? {
    duration = try time.parse_duration(text)
    seconds = duration.seconds()
    if Duration.from_seconds(seconds) != duration or not 0 <= seconds <= longest { return none }
    Span { seconds }
  }
}

// What to tell someone whose text isn't a time that their field allows.
pub fn range_from(lowest: Seconds) -> Text {
  "must be whole seconds from {describe(lowest)} to 100y, written as in 90s, 1h30m or 2w"
}

table Unit | letter: Str | seconds: Seconds {
  day      | "d"         | 86_400
  hour     | "h"         | 3600
  minute   | "m"         | 60
  second   | "s"         | 1
}

pub fn describe(seconds: Seconds) -> Text {
  require seconds >= 0

  var parts = List<Text>(), rest = seconds
  for unit in Unit.all {
    if rest >= unit.seconds { parts.push("{rest / unit.seconds}{unit.letter}") }
    rest %= unit.seconds
  }

  if parts.is_empty() { "0s" } else { parts.join(" ") }
}

expect describe(0) == "0s"
expect describe(90_005) == "1d 1h 5s"
expect Span.read("1w2d")?.seconds == 9 * 86_400
expect ["", "5", "-1s", "1.5s", "101y", "soon"].all(text => Span.read(text) is none)

test "a span reads back from its text" (span: Span) { expect Span.read("{span}") == span }
