import codec
import ./samples { flac, wav }

fn length_of(file: [u8]) -> Duration? {
  length(file.size, (at, count) => copy try file.slice(at, at + count))
}

fn with_true_size(file: [u8]) -> List<u8> {
  concat([file[..4], u32(file.size - 8).le_bytes(), file[8..]])
}

expect length_of(wav(300)) == 5m
expect length_of(flac(512_000, 512_000 * 36_000)) == 10h
expect length_of(flac(3, 1)) == 333_334us

// The first is example 1 of RFC 9639, and Python's wave module wrote the second.
const real_flac = "664c6143800000221000100000000f00000f0ac442f0000000013e84b41807dc690307586a3dad1a2e0ffff869180000bf0358fd03128baa9a"
const real_wav = "524946463c00000057415645666d74201000000001000200401f000080bb0000060018006461746118000000000102030405060708090a0b0c0d0e0f1011121314151617"

test "files that other programs wrote have their true lengths" {
  (hex, expected) = each((real_flac, 23us), (real_wav, 500us))
  expect length_of(codec.from_hex(hex) else panic("it's mistyped")) == expected
}

test "notes before or after the sound aren't sound" {
  file = wav(60)
  note = concat(["LIST", [3, 0, 0, 0], "abc "])  // A chunk of an odd size is padded.
  at = each(12, 36, file.size)
  expect length_of(with_true_size(concat([file[..at], note, file[at..]]))) == 1m
}

test "a header with stale sizes gives way to the file's size" {
  expect length_of(wav(0) + List.filled(90, u8(1))) == 90s
  expect length_of(wav(10) + List.filled(90, u8(1))) == 100s
  expect length_of(wav(300)[..144]) == 100s
  expect length_of(concat(["RF64", [255, 255, 255, 255], wav(60)[8..]])) == 1m
}

// The length is odd, since the byte after an odd size could only be taken for padding.
test "whatever its two sizes say, a file that ends in sound lasts to its end" {
  whole = u32(each(0, 36, 96, 97, 98, 0xffff_ffff))
  declared = u32(each(0..64))
  sound = List.filled(61, u8(each(0, 65, 255)))
  header = concat(["RIFF", whole.le_bytes(), wav(0)[8..40], declared.le_bytes()])
  expect length_of(header + sound) == 61s
}

test "a file with no known length has none" {
  expect length_of(wav(0)) is none
  expect length_of(wav(60)[..each(0..45)]) is none
  expect length_of(flac(48_000, 0)) is none and length_of(flac(0, 48_000)) is none
  expect length_of("This is a text file that was given the wrong name.") is none
}

test "a damaged header never gives a length of zero or less" (
  changes: List<(u8, u8)>,
  is_wav: Bool,
) {
  var file = if is_wav { wav(20) } else { flac(48_000, 48_000) }
  for (at, byte) in changes { file[Int(at) % file.size] = byte }
  if length_of(file) is some(found) { expect found > 0s }
}
