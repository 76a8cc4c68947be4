// What a file's name says: whether it's sound, and when it started.
import time
import unicode

// In these, # is a digit and _ is a separator.
const shapes = [
  "########_######",
  "##############",
  "####_##_##_##_##_##",
  "####_##_##_######",
  "########_##_##_##",
]

const separators = ascii_set("T_-.: ")
const digits = ascii_set("0123456789")
const letters_and_digits = ascii_set_where(c => c is 'a'..='z' | 'A'..='Z' | '0'..='9')

pub fn file_name(path: Str) -> Str { path.cut_last('/').1 else path }

pub fn is_sound(name: Str) -> Bool {
  (_, some(extension)) = name.cut_last('.') else return false
  extension.equals_no_case_ascii("wav") or extension.equals_no_case_ascii("flac")
}

pub fn is_flac(path: Str) -> Bool { (path.cut_last('.').1 else "").equals_no_case_ascii("flac") }

// The forms of a recording have this much of their paths in common. Endings may be stacked, as in
// x.wav.flac.
pub fn without_ending(path: Str) -> Str {
  var stem = path
  while is_sound(stem) { stem = stem.cut_last('.').0 }
  stem
}

// Returns the first date and time in the name, as UTC, unless the rest casts doubt on it.
pub fn start_time(name: Str) -> Moment? {
  claim result is none or result == apparent_start(name)

  stamps = stamps_in(name)
  first = try stamps.first()
  if is_spread_out(stamps) or has_marked_word(name, first.ending) { return none }
  first.unless_marked()
}

// The same, but it only looks at what directly follows that time. Earlier versions went by this, so
// a ledger may have a survivor with this start under a name that's now left alone.
pub fn apparent_start(name: Str) -> Moment? { (try stamps_in(name).first()).unless_marked() }

// A date and time in a name, and all that follows its whole seconds.
data Stamp { moment: Moment, ending: Str }

fn Stamp.unless_marked(self) -> Moment? {
  if starts_with_mark(@ending) { none } else { @moment }
}

fn stamps_in(name: Str) -> List<Stamp> {
  var stamps = List<Stamp>()
  bytes = name.bytes
  for at in 0..bytes.size {
    if at > 0 and bytes[at - 1].is_digit() { continue }
    (whole, ending) = cut_time(bytes[at..]) else continue
    stamps.push(Stamp {
      moment: whole + (fraction_in(ending)?.length() else 0s),
      ending: name.last_bytes(ending.size),
    })
  }

  stamps
}

// Times that are close are taken for a start and an end. Others may be a deployment's, say.
fn is_spread_out(stamps: [Stamp]) -> Bool {
  stamps.any(one => stamps.any(other => one.moment - other.moment > 24h))
}

// Returns the date and time that the text starts with, and what follows them.
fn cut_time(text: [u8]) -> (Moment, [u8])? {
  for shape in shapes {
    if not starts_with_shape(text, shape) { continue }
    moment = moment_of(text[..shape.size].filter(byte => byte.is_digit())) else continue
    return (moment, text[shape.size..])
  }

  none
}

fn starts_with_shape(text: [u8], shape: [u8]) -> Bool {
  if text.size < shape.size { return false }
  for at, wanted in shape {
    if not (if wanted == '#' { digits } else { separators }).has(text[at]) { return false }
  }

  text.size == shape.size or not text[shape.size].is_digit()
}

fn moment_of(stamp: [u8]) -> Moment? {
  [century, year, month, day, hour, minute, second] =
    stamp.chunks(2).filter_map(pair => pair.to_int()) else panic("every shape has 14 digits")
  if century is not 19 | 20 { return none }  // It's a serial number.
  date = try time.Date.of(century * 100 + year, month, day)
  date.at(try time.TimeOfDay.of(hour, minute, second))
}

// What looks like a fraction of a second, as in .250, and all that follows it.
data Fraction { point: u8, digits: [u8], rest: [u8] }

// After an underscore, one or two digits are more likely a channel or an hour.
fn fraction_in(ending: [u8]) -> Fraction? {
  if ending is not ['.' | ',' | '_', '0'..='9', ..] { return none }
  end = ending.skip(1, digits)
  if ending[0] == '_' and end < "_250".size { return none }
  Fraction { point: ending[0], digits: ending[1..end], rest: ending[end..] }
}

// It only counts toward a start if it has a true point, and a Z shows that it is a fraction.
fn Fraction.length(self) -> Duration {
  if @point != '.' or not @rest.starts_with("Z") { return 0s }
  seconds = concat(["0.", @digits]).to_float() else panic("it's a point and digits")
  Duration.from_float_seconds(seconds) else panic("it's at most a second")
}

// The ways in which a name says that its time is local. A wrong guess would protect the wrong
// hours.
// - `before` and `after`: it counts as a word anywhere before the time, or anywhere after it.
//   Before the time, AM or UTC-4 is more likely a recorder's name or the start of a date.
// - `adjoining`: it counts straight after the time. That's all that `apparent_start` goes by, so
//   this column can't change.
table Mark        | before: Bool | after: Bool | adjoining: Bool {
  zone            | true         | true        | true  // AST, or local
  localtime       | true         | true        | false
  half_day        | false        | true        | true   // PM
  dotted_half_day | false        | true        | false  // p.m.
  offset          | false        | true        | true   // UTC-4
  spaced_offset   | false        | true        | false  // UTC -4
  bare_offset     | false        | false       | true   // -04, though that may only be a counter
}

// `word` is in lower case, and `rest` is what follows it.
fn mark_of(word: [u8], rest: [u8]) -> Mark? {
  match word {
    // The zones of Canada and western Europe, apart from ordinary words such as WEST.
    "nst" | "ndt" | "ast" | "adt" | "est" | "edt" | "cst" | "cdt" | "mst" | "mdt" => :zone
    "pst" | "pdt" | "bst" | "cet" | "cest" | "local" => :zone
    "localtime" => :localtime
    "am" | "pm" => :half_day
    "a" | "p" if rest.starts_with(".m.") => :dotted_half_day
    "utc" | "gmt" if signed_digits(rest) > 0 => :offset
    "utc" | "gmt" if rest is [' ' | '_', ..] and signed_digits(rest[1..]) > 0 => :spaced_offset
    "" if signed_digits(rest) is 2 | 4 => :bare_offset
    else => none
  }
}

// How many digits follow the sign that the text starts with, or 0 if it has no sign.
fn signed_digits(text: [u8]) -> Int {
  if text is ['+' | '-', ..] { text[1..].skip(0, digits) } else { 0 }
}

// Looks straight after the time, past any end time, fraction and separators. A word here is a run
// of ASCII letters and digits, as it was when old ledgers got their starts.
fn starts_with_mark(ending: [u8]) -> Bool {
  last = after_end_time(ending) else ending
  rest = fraction_in(last)?.rest else last.strip_prefix(",") else last
  for at in 0..=rest.skip(0, separators) {
    end = rest.skip(at, letters_and_digits)
    if mark_of(rest[at..end].lower_ascii(), rest[end..]) is some(mark) and mark.adjoining {
      return true
    }
  }

  false
}

// Looks at the whole name, unless a Z settles the time that `ending` follows. A word here is a
// whole run of letters, accented or not.
fn has_marked_word(name: Str, ending: Str) -> Bool {
  if has_z(ending) { return false }
  lowered = name.lower_ascii()
  var unread: Str = lowered
  while not unread.is_empty() {
    (_, from_word) = unicode.split_prefix_where(unread, c => not unicode.is_letter(c))
    (word, rest) = unicode.split_prefix_where(from_word, unicode.is_letter)
    if mark_of(word, rest) is some(mark) {
      if (if from_word.size > ending.size { mark.before } else { mark.after }) { return true }
    }

    unread = rest
  }

  false
}

// An end time may have as many digits as a fraction, but a Z after it says nothing of the start.
fn has_z(ending: [u8]) -> Bool {
  (fraction_in(ending)?.rest else ending).starts_with("Z") and after_end_time(ending) is none
}

// Returns none if no second time follows the first.
fn after_end_time(ending: [u8]) -> [u8]? { (try cut_time(ending[ending.skip(0, separators)..])).1 }
