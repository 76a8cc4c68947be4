// What a file's name says: whether it's sound, and when it started.
import time

// In these, # is a digit and _ is a separator.
const shapes = [
  "########_######",
  "##############",
  "####_##_##_##_##_##",
  "####_##_##_######",
  "########_##_##_##",
]

const separators = ascii_set("T_-.: ")
const digits = ascii_set("0123456789")
const letters_and_digits = ascii_set_where(c => c is 'a'..='z' | 'A'..='Z' | '0'..='9')

// A twelve-hour clock, and the zones of Canada and western Europe.
const local_words = [
  "am", "pm", "local", "nst", "ndt", "ast", "adt", "est", "edt", "cst", "cdt", "mst", "mdt", "pst",
  "pdt", "bst", "cet", "cest",
]

pub fn file_name(path: Str) -> Str { path.cut_last('/').1 else path }

pub fn is_sound(name: Str) -> Bool {
  (_, some(extension)) = name.cut_last('.') else return false
  extension.equals_no_case_ascii("wav") or extension.equals_no_case_ascii("flac")
}

pub fn is_flac(path: Str) -> Bool { (path.cut_last('.').1 else "").equals_no_case_ascii("flac") }

// The two forms of a recording have this much of their paths in common.
pub fn without_ending(path: Str) -> Str { path.cut_last('.').0 }

// Returns the first date and time in the name, as UTC.
pub fn start_time(name: Str) -> Moment? {
  bytes = name.bytes
  for at in 0..bytes.size {
    if at > 0 and bytes[at - 1].is_digit() { continue }
    (start, ending) = cut_time(bytes[at..]) else continue
    return if may_be_local(ending) { none } else { with_fraction(start, ending) }
  }

  none
}

// Returns the date and time that the text starts with, and what follows them.
fn cut_time(text: [u8]) -> (Moment, [u8])? {
  for shape in shapes {
    if not starts_with_shape(text, shape) { continue }
    moment = moment_of(text[..shape.size].filter(byte => byte.is_digit())) else continue
    return (moment, text[shape.size..])
  }

  none
}

fn starts_with_shape(text: [u8], shape: [u8]) -> Bool {
  if text.size < shape.size { return false }
  for at, wanted in shape {
    if not (if wanted == '#' { digits } else { separators }).has(text[at]) { return false }
  }

  text.size == shape.size or not text[shape.size].is_digit()
}

fn moment_of(stamp: [u8]) -> Moment? {
  [century, year, month, day, hour, minute, second] =
    stamp.chunks(2).filter_map(pair => pair.to_int()) else panic("every shape has 14 digits")
  if century is not 19 | 20 { return none }  // It's a serial number.
  date = try time.Date.of(century * 100 + year, month, day)
  date.at(try time.TimeOfDay.of(hour, minute, second))
}

// A fraction of a second counts if a Z shows that it is one.
fn with_fraction(start: Moment, ending: [u8]) -> Moment? {
  fraction_end = if ending.starts_with(".") { ending.skip(1, digits) } else { 0 }
  if fraction_end < 2 or not ending[fraction_end..].starts_with("Z") { return start }
  start + try Duration.from_float_seconds(try concat(["0", ending[..fraction_end]]).to_float())
}

// An ending such as -04 could be a time zone or a counter, and a wrong guess would protect the
// wrong hours.
fn may_be_local(ending: [u8]) -> Bool {
  rest = after_fraction(after_end_time(ending))
  for at in 0..=rest.skip(0, separators) {
    if starts_with_zone(rest[at..]) { return true }
  }

  false
}

fn after_end_time(ending: [u8]) -> [u8] {
  (_, rest) = cut_time(ending[ending.skip(0, separators)..]) else return ending
  rest
}

// After an underscore, one or two digits are more likely a channel or an hour.
fn after_fraction(ending: [u8]) -> [u8] {
  if ending is not ['.' | ',' | '_', ..] { return ending }
  end = ending.skip(1, digits)
  if ending[0] == '_' and end < "_250".size { ending } else { ending[end..] }
}

fn starts_with_zone(text: [u8]) -> Bool {
  if text is ['+' | '-', ..] { return text[1..].skip(0, digits) is 2 | 4 }
  end = text.skip(0, letters_and_digits)
  word = text[..end].lower_ascii()
  if word == "utc" or word == "gmt" { return text[end..] is ['+' | '-', '0'..='9', ..] }
  local_words.any(local => word == local)
}
