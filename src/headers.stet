// Finds how long a WAV, RF64 or FLAC file lasts, from a few bytes of it.

// `read(at, count)` gives exactly that many bytes, or none if the file ends first. The result is
// none if the file is damaged, has no sound yet, or doesn't say how much it has.
pub fn length<E>(file_size: Size, read: fn(Int, Int) -> List<u8>? fails E) -> Duration? {
  head = try read(0, 26)
  if head.starts_with("fLaC") { return flac_length(head) }
  is_wav = (head.starts_with("RIFF") or head.starts_with("RF64")) and head[8..].starts_with("WAVE")
  if not is_wav { return none }

  // A recorder that lost power leaves stale sizes in the header. Trusting those could hide that the
  // sound runs on into an event, so then it's taken to fill the rest of the file, as in RF64.
  has_true_size = Int(try head.le32(4)) + 8 == file_size
  var at = 12, bytes_per_second = 0
  loop {
    chunk = try read(at, 8)
    declared = try chunk_size(chunk)
    at += 8
    if chunk.starts_with("fmt ") { bytes_per_second = try byte_rate(try read(at, 16)) }
    if chunk.starts_with("data") {
      rest = file_size - at
      is_true = has_true_size
        and 0 < declared <= rest
        and has_only_chunks(at + declared.round_up(2), file_size, read)
      return duration(if is_true { declared } else { rest }, bytes_per_second)
    }

    at += declared.round_up(2)
  }
}

// Returns none if these eight bytes don't begin a chunk.
fn chunk_size(chunk: [u8]) -> Int? {
  if not chunk[..4].all(byte => byte is ' '..='~') { return none }
  Int(try chunk.le32(4))
}

// Whether the file has only whole chunks from `start` on, such as tags, and so no more sound.
fn has_only_chunks<E>(
  start: Int,
  file_size: Size,
  read: fn(Int, Int) -> List<u8>? fails E,
) -> Bool {
  var at = start
  while at < file_size {
    chunk = read(at, 8) else return false
    size = chunk_size(chunk) else return false
    if size > file_size - at - 8 { return false }
    at += 8 + size.round_up(2)
  }

  true
}

// Only an uncompressed format has a steady rate: PCM, floats, A-law, mu-law and extensible.
fn byte_rate(format: [u8]) -> Int? {
  if (try format.le16(0)) is not 1 | 3 | 6 | 7 | 0xfffe { return none }
  Int(try format.le32(4)) * Int(try format.le16(12))
}

// STREAMINFO comes first, and packs a 20-bit sample rate and a 36-bit count into one word.
fn flac_length(head: [u8]) -> Duration? {
  if (head[4] & 0x7f) != 0 { return none }
  word = try head.be64(18)
  duration(Int(word & 0xf_ffff_ffff), Int(word >> 44))
}

fn duration(count: Int, per_second: Int) -> Duration? {
  if count <= 0 { return none }
  Duration.checked_from_micros(try count.mul_div(1_000_000, per_second, :ceiling))
}
