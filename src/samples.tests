// Values that the tests of several modules use.
import time
import ./spans { Span }

pub fn at(text: Str) -> Moment { time.parse(text) else panic("a test has a mistyped time") }

pub fn span(start: Str, length: Duration) -> Span {
  Span { start: at(start), end: at(start) + length }
}

// A WAV file with one 8-bit sample a second, so that it has 44 + `seconds` bytes.
pub fn wav(seconds: u16) -> List<u8> {
  concat([
    "RIFF",
    (u32(seconds) + 36).le_bytes(),
    "WAVEfmt ",
    [16, 0, 0, 0, 1, 0, 1, 0, 1, 0, 0, 0, 1, 0, 0, 0, 1, 0, 8, 0],
    "data",
    u32(seconds).le_bytes(),
    List.filled(seconds, u8(128)),
  ])
}
