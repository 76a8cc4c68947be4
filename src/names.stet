// What a file's name says: whether it's sound, and when it started.
import time
import unicode

// In these, # is a digit and _ is a separator.
const shapes = [
  "########_######",
  "##############",
  "####_##_##_##_##_##",
  "####_##_##_######",
  "########_##_##_##",
]

const separators = ascii_set("T_-.: ")
const digits = ascii_set("0123456789")
const letters_and_digits = ascii_set_where(c => c is 'a'..='z' | 'A'..='Z' | '0'..='9')

// The zones of Canada and western Europe, apart from those that are ordinary words, such as WEST.
const zone_words = [
  "nst", "ndt", "ast", "adt", "est", "edt", "cst", "cdt", "mst", "mdt", "pst", "pdt", "bst", "cet",
  "cest",
]

pub fn file_name(path: Str) -> Str { path.cut_last('/').1 else path }

pub fn is_sound(name: Str) -> Bool {
  (_, some(extension)) = name.cut_last('.') else return false
  extension.equals_no_case_ascii("wav") or extension.equals_no_case_ascii("flac")
}

pub fn is_flac(path: Str) -> Bool { (path.cut_last('.').1 else "").equals_no_case_ascii("flac") }

// The forms of a recording have this much of their paths in common. Endings may be stacked, as in
// x.wav.flac.
pub fn without_ending(path: Str) -> Str {
  var stem = path
  while is_sound(stem) { stem = stem.cut_last('.').0 }
  stem
}

// Returns the first date and time in the name, as UTC, unless the rest casts doubt on it.
pub fn start_time(name: Str) -> Moment? {
  claim result is none or result == apparent_start(name)

  stamps = stamps_in(name)
  first = try stamps.first()
  if is_spread_out(stamps) or says_local(name, first.ending) { return none }
  first.unless_local()
}

// The same, but it only looks at what directly follows that time. Earlier versions went by this, so
// a ledger may have a survivor with this start under a name that's now left alone.
pub fn apparent_start(name: Str) -> Moment? { (try stamps_in(name).first()).unless_local() }

// A date and time in a name, and all that follows its whole seconds.
data Stamp { moment: Moment, ending: Str }

fn Stamp.unless_local(self) -> Moment? {
  if may_be_local(@ending) { none } else { @moment }
}

fn stamps_in(name: Str) -> List<Stamp> {
  var stamps = List<Stamp>()
  bytes = name.bytes
  for at in 0..bytes.size {
    if at > 0 and bytes[at - 1].is_digit() { continue }
    (whole, ending) = cut_time(bytes[at..]) else continue
    stamps.push(Stamp {
      moment: whole + (fraction_in(ending)?.length() else 0s),
      ending: name.last_bytes(ending.size),
    })
  }

  stamps
}

// Times that are close are taken for a start and an end. Others may be a deployment's, say.
fn is_spread_out(stamps: [Stamp]) -> Bool {
  stamps.any(one => stamps.any(other => one.moment - other.moment > 24h))
}

// Returns the date and time that the text starts with, and what follows them.
fn cut_time(text: [u8]) -> (Moment, [u8])? {
  for shape in shapes {
    if not starts_with_shape(text, shape) { continue }
    moment = moment_of(text[..shape.size].filter(byte => byte.is_digit())) else continue
    return (moment, text[shape.size..])
  }

  none
}

fn starts_with_shape(text: [u8], shape: [u8]) -> Bool {
  if text.size < shape.size { return false }
  for at, wanted in shape {
    if not (if wanted == '#' { digits } else { separators }).has(text[at]) { return false }
  }

  text.size == shape.size or not text[shape.size].is_digit()
}

fn moment_of(stamp: [u8]) -> Moment? {
  [century, year, month, day, hour, minute, second] =
    stamp.chunks(2).filter_map(pair => pair.to_int()) else panic("every shape has 14 digits")
  if century is not 19 | 20 { return none }  // It's a serial number.
  date = try time.Date.of(century * 100 + year, month, day)
  date.at(try time.TimeOfDay.of(hour, minute, second))
}

// What looks like a fraction of a second, as in .250, and all that follows it.
data Fraction { point: u8, digits: [u8], rest: [u8] }

// After an underscore, one or two digits are more likely a channel or an hour.
fn fraction_in(ending: [u8]) -> Fraction? {
  if ending is not ['.' | ',' | '_', '0'..='9', ..] { return none }
  end = ending.skip(1, digits)
  if ending[0] == '_' and end < "_250".size { return none }
  Fraction { point: ending[0], digits: ending[1..end], rest: ending[end..] }
}

// It only counts toward a start if it has a true point, and a Z shows that it is a fraction.
fn Fraction.length(self) -> Duration {
  if @point != '.' or not @rest.starts_with("Z") { return 0s }
  seconds = concat(["0.", @digits]).to_float() else panic("it's a point and digits")
  Duration.from_float_seconds(seconds) else panic("it's at most a second")
}

// An ending such as -04 could be a time zone or a counter, and a wrong guess would protect the
// wrong hours.
fn may_be_local(ending: [u8]) -> Bool {
  last = after_end_time(ending) else ending
  rest = fraction_in(last)?.rest else last.strip_prefix(",") else last
  for at in 0..=rest.skip(0, separators) {
    if starts_with_zone(rest[at..]) { return true }
  }

  false
}

// Returns none if no second time follows the first.
fn after_end_time(ending: [u8]) -> [u8]? { (try cut_time(ending[ending.skip(0, separators)..])).1 }

fn starts_with_zone(text: [u8]) -> Bool {
  if text is ['+' | '-', ..] { return text[1..].skip(0, digits) is 2 | 4 }
  end = text.skip(0, letters_and_digits)
  word = text[..end].lower_ascii()
  if word == "utc" or word == "gmt" { return text[end..] is ['+' | '-', '0'..='9', ..] }
  ["am", "pm", "local"].any(local => word == local) or zone_words.any(zone => word == zone)
}

// Whether a word of the name marks as local the time that `ending` follows. Before the time, AM or
// UTC-4 is more likely a recorder's name or the start of a date.
fn says_local(name: Str, ending: Str) -> Bool {
  if has_z(ending) { return false }
  has_word(name, (word, _) => word is "local" | "localtime" or zone_words.has(word))
    or has_word(ending, (word, rest) => is_half_day(word, rest) or is_offset(word, rest))
}

// An end time may have as many digits as a fraction, but a Z after it says nothing of the start.
fn has_z(ending: [u8]) -> Bool {
  (fraction_in(ending)?.rest else ending).starts_with("Z") and after_end_time(ending) is none
}

fn is_half_day(word: Str, rest: Str) -> Bool {
  word is "am" | "pm" or (word is "a" | "p" and rest.starts_with(".m."))
}

fn is_offset(word: Str, rest: Str) -> Bool {
  number = if rest.bytes is [' ' | '_', ..] { rest.bytes[1..] } else { rest.bytes }
  word is "utc" | "gmt" and number is ['+' | '-', '0'..='9', ..]
}

// `matches` gets each whole run of letters and what follows it, in lower case.
fn has_word(text: Str, matches: fn(Str, Str) -> Bool) -> Bool {
  lowered = text.lower_ascii()
  var rest: Str = lowered
  while not rest.is_empty() {
    (_, from_word) = unicode.split_prefix_where(rest, c => not unicode.is_letter(c))
    (word, after) = unicode.split_prefix_where(from_word, unicode.is_letter)
    if matches(word, after) { return true }
    rest = after
  }

  false
}
