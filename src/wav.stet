// Writes a performance as a WAV file: one channel of 16-bit samples.
import ./performance { Performance }
import ./voice { sample_rate }

// The loudest sample is scaled to this, which leaves a little room below 32,767.
const peak_level = 29_000.0

// The sound is made twice, first just to find its peak, so that it's never clipped or held whole.
pub fn write<E>(performance: Performance, add: fn([u8]) fails E) {
  var peak = 0.0
  performance.each_block(block => for sample in block { peak = max(peak, sample.abs()) })
  gain = if peak > 0.0 { peak_level / peak } else { 0.0 }

  add(header(u32(2 * performance.sample_count)))
  performance.each_block(block => {
    var bytes = List<u8>()
    for sample in block {
      level =
        (sample * gain).round().to_int(-32_768, 32_767) else panic("no sample passes the peak")
      bytes.put_le16(u16.wrap(level))
    }

    add(bytes)
  })
}

fn header(data_size: u32) -> List<u8> {
  var bytes = copy "RIFF".bytes
  bytes.put_le32(36 + data_size)
  bytes.extend("WAVEfmt ")
  bytes.put_le32(16)  // The size of the fields up to "data".
  bytes.put_le16(1)   // Plain PCM.
  bytes.put_le16(1)   // Channels.
  bytes.put_le32(sample_rate)
  bytes.put_le32(2 * sample_rate)  // Bytes in a second.
  bytes.put_le16(2)                // Bytes in a sample.
  bytes.put_le16(16)               // Bits in a sample.
  bytes.extend("data")
  bytes.put_le32(data_size)
  bytes
}
