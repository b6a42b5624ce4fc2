// Writes samples as a WAV file: one channel of 16-bit PCM, which every player opens.
import ./tuning { sample_rate }

pub const header_size = 44
pub const bytes_per_sample = 2

// The loudest sample is scaled to this, which is 1 dB below the format's limit.
const peak_level = 29_204

// The header's sizes have 32 bits.
pub const max_samples = (Int(u32.max_value()) - header_size) / bytes_per_sample

pub fn encode(samples: [F32]) -> List<u8> {
  require samples.size <= max_samples
  claim result.size == header_size + bytes_per_sample * samples.size
  claim result == file_of(samples)

  var file = header_for(samples.size)
  peak = peak_of(samples)
  for index, sample in samples {
    invariant file == header_of(samples.size) + bytes_of(levels_of(samples[..index], peak))

    file.put_le16(u16.wrap(level_of(sample, peak)))
  }

  file
}

pub fn header_for(sample_count: Size) -> List<u8> {
  require sample_count <= max_samples
  claim result.size == header_size and result == header_of(sample_count)

  data_size = u32(sample_count * bytes_per_sample)
  var bytes = List<u8>()
  bytes.extend("RIFF")
  bytes.put_le32(header_size - 8 + data_size)
  bytes.extend("WAVEfmt ")
  bytes.put_le32(16)  // The size of this chunk.
  bytes.put_le16(1)   // PCM.
  bytes.put_le16(1)   // Channels.
  bytes.put_le32(sample_rate)
  bytes.put_le32(sample_rate * bytes_per_sample)
  bytes.put_le16(bytes_per_sample)
  bytes.put_le16(8 * bytes_per_sample)
  bytes.extend("data")
  bytes.put_le32(data_size)
  bytes
}

// Whether these bytes begin a WAV file, which may be another program's. A header's small numbers
// give it zero bytes, which no text has.
pub fn is_header(bytes: [u8]) -> Bool {
  bytes.starts_with("RIFF") and bytes.slice(8, 12) == "WAVE".bytes and bytes.has(0)
}

pub fn peak_of(samples: [F32]) -> F32 {
  claim identical(result, loudest(0.0, samples))

  var peak = F32(0)
  for sample in samples { peak = max(peak, sample.abs()) }

  peak
}

pub fn level_of(sample: F32, peak: F32) -> Int {
  claim result == level(sample, peak) and -peak_level <= result <= peak_level

  if peak == 0.0 { return 0 }

  scaled = (F64(sample) / F64(peak) * F64(peak_level)).round()
  scaled.to_int(-peak_level, peak_level) else panic("a stable drum's samples are finite")
}

// A sample that's smaller than this is written as zero.
pub fn faintest_beside(peak: F32) -> F64 { F64(peak) / F64(2 * peak_level) }

// The rest of this file says what a sound's file is, for the claims of both of its writers to use.

pub spec fn file_of(samples: [F32]) -> [u8] {
  claim result.size == 44 + 2 * samples.size

  header_of(samples.size) + bytes_of(levels_of(samples, loudest(0.0, samples)))
}

pub spec fn header_of(sample_count: Int) -> [u8] {
  opaque

  claim result.size == 44

  format =
    field(1, 2) + field(1, 2) + field(44_100, 4) + field(88_200, 4) + field(2, 2) + field(16, 2)
  "RIFF".bytes
    + field(36 + 2 * sample_count, 4)
    + "WAVEfmt ".bytes
    + field(16, 4)
    + format
    + "data".bytes
    + field(2 * sample_count, 4)
}

// A number in two or four bytes, with the lowest first.
spec fn field(number: Int, size: Int) -> [u8] {
  byte = u8(number.floor_mod(256))
  second = u8(number.floor_div(256).floor_mod(256))
  if size == 2 {
    [byte, second]
  } else {
    [
      byte,
      second,
      u8(number.floor_div(65_536).floor_mod(256)),
      u8(number.floor_div(16_777_216).floor_mod(256)),
    ]
  }
}

pub spec fn bytes_of(levels: [Int]) -> [u8] {
  claim result.size == 2 * levels.size

  range_list(0, 2 * levels.size).map(at => field(levels[at / 2], 2)[at % 2])
}

pub spec fn levels_of(samples: [F32], peak: F32) -> [Int] {
  samples.map(sample => level(sample, peak))
}

pub spec fn level(sample: F32, peak: F32) -> Int {
  opaque

  claim -29_204 <= result <= 29_204

  if peak == 0.0 { return 0 }
  (F64(sample) / F64(peak) * 29_204.0).round().to_int(-29_204, 29_204) else 0
}

// The larger of `least` and the loudest sample's size.
pub spec fn loudest(least: F32, samples: [F32]) -> F32 {
  last = samples.last() else return least
  max(loudest(least, samples[..samples.size - 1]), last.abs())
}
