// Writes samples as a WAV file: one channel of 16-bit PCM, which every player opens.
import ./tuning { sample_rate }

const header_size = 44
pub const bytes_per_sample = 2

// The loudest sample is scaled to this, which is 1 dB below the format's limit.
const peak_level = 29_204

// The header's sizes have 32 bits.
const max_samples = (Int(u32.max_value()) - header_size) / bytes_per_sample

pub fn encode(samples: [F32]) -> List<u8> {
  require samples.size <= max_samples
  claim result.size == header_size + bytes_per_sample * samples.size

  var file = header_for(samples.size)
  peak = peak_of(samples)
  for sample in samples { file.put_le16(u16.wrap(level_of(sample, peak))) }
  file
}

pub fn header_for(sample_count: Size) -> List<u8> {
  require sample_count <= max_samples

  data_size = u32(sample_count * bytes_per_sample)
  var bytes = List<u8>()
  bytes.extend("RIFF")
  bytes.put_le32(header_size - 8 + data_size)
  bytes.extend("WAVEfmt ")
  bytes.put_le32(16)  // The size of this chunk.
  bytes.put_le16(1)   // PCM.
  bytes.put_le16(1)   // Channels.
  bytes.put_le32(sample_rate)
  bytes.put_le32(sample_rate * bytes_per_sample)
  bytes.put_le16(bytes_per_sample)
  bytes.put_le16(8 * bytes_per_sample)
  bytes.extend("data")
  bytes.put_le32(data_size)
  bytes
}

pub fn peak_of(samples: [F32]) -> F32 {
  var peak = F32(0)
  for sample in samples { peak = max(peak, sample.abs()) }
  peak
}

pub fn level_of(sample: F32, peak: F32) -> Int {
  if peak == 0.0 { return 0 }

  level = (F64(sample) / F64(peak) * F64(peak_level)).round()
  level.to_int(-peak_level, peak_level) else panic("a stable drum's samples are finite")
}
