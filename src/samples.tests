// Values that the tests of several modules use.
import time
import ./spans { Span }

pub fn at(text: Str) -> Moment { time.parse(text) else panic("a test has a mistyped time") }

pub fn span(start: Str, length: Duration) -> Span {
  Span { start: at(start), end: at(start) + length }
}
