// Values that the tests of several modules use.
import random
import system { FileTime }
import time
import ./conditions { Conditions }
import ./ledger { Ledger, Recording }
import ./protection { Period }
import ./spans { Span }

pub fn at(text: Str) -> Moment { time.parse(text) else panic("a test has a mistyped time") }

pub fn span(start: Str, length: Duration) -> Span {
  Span { start: at(start), end: at(start) + length }
}

// Periods that protect every station.
pub fn everywhere(times: [Span]) -> List<Period> { times.map(time => Period { span: time }) }

// A WAV file with one 8-bit sample a second, so that it has 44 + `seconds` bytes.
pub fn wav(seconds: u16) -> List<u8> {
  concat([
    "RIFF",
    (u32(seconds) + 36).le_bytes(),
    "WAVEfmt ",
    [16, 0, 0, 0, 1, 0, 1, 0, 1, 0, 0, 0, 1, 0, 0, 0, 1, 0, 8, 0],
    "data",
    u32(seconds).le_bytes(),
    List.filled(seconds, u8(128)),
  ])
}

// The same 56 seconds of sea, as 100 bytes of WAV or 60 of FLAC. Each seed sounds different.
pub fn sea_wav(seed: Int) -> List<u8> { concat([wav(56)[..44], noise(seed, 56)]) }

// A WAV of exactly this sound, at 16 samples a second.
pub fn brief_wav(sound: Str) -> List<u8> {
  header = wav(u16(sound.size))
  concat([header[..24], u32(16).le_bytes(), u32(16).le_bytes(), header[32..44], sound])
}

pub fn sea_flac(seed: Int, seconds: u64 = 56) -> List<u8> {
  concat([flac(1, seconds), noise(seed, 34)])
}

fn noise(seed: Int, size: Size) -> List<u8> {
  var rng = random.new(seed)
  List.filled_by(size, _ => u8(rng.below(256)))
}

// Just the start of a FLAC file, which gives its length.
pub fn flac(rate: u64, samples: u64) -> List<u8> {
  word = (rate << 44) | (23 << 36) | samples
  concat(["fLaC", [0x80, 0, 0, 34], List.filled(10, u8(0)), word.be_bytes()])
}

pub const calm = Conditions { season: :winter, direction: :ebb, strength: :slack }
pub const rough = Conditions { season: :winter, direction: :flood, strength: :extreme }

// The first five minutes of an hour, counted from the start of 2026.
pub fn hour(number: Int) -> Span {
  start = at("2026-01-01T00:00:00Z") + 1h * number
  Span { start, end: start + 5m }
}

pub fn recording(number: Int, size: Size = 10) -> Recording {
  Recording {
    path: "a/{number}.wav",
    span: hour(number),
    size,
    modified: FileTime.from_seconds(0),
    fingerprint: u64.wrap(number),
  }
}

// Adds a recording of the next hour.
pub fn record(edit book: Ledger, found: Conditions?, size: Size = 10, folder: Str = "a") {
  number = book.entries.size
  book.add(Recording { ..recording(number, size), path: "{folder}/{number}.wav" })
  if found is some(known) { book.classify(number, known) }
}

pub fn ledger_of(hours: [Conditions?]) -> Ledger {
  var book = Ledger()
  for found in hours { record(edit book, found) }
  book
}

// Each hour has a station and its conditions.
pub fn stations_of(hours: [(Str, Conditions)]) -> Ledger {
  var book = Ledger()
  book.start_stations()
  for (folder, found) in hours { record(edit book, found, folder: folder) }
  book
}

pub fn weights(book: Ledger) -> List<Int> { book.entries.map(entry => Int(entry.weight)) }
