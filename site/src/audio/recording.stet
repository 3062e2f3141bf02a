// Records one pass of a piece as a WAV file, with the same synthesizer that plays it.
import ./synth { Score, Synth }

const channels = 2
const bytes_per_frame = 4
const header_size = 44

// The last pops are left this long to ring out.
const tail_seconds = 2

pub fn record(score: Score, seconds: Int, rate: Int = 44_100) -> List<u8> {
  var synth = Synth(rate)
  synth.load(score)
  synth.play_from(0)

  data_size = (seconds + tail_seconds) * rate * bytes_per_frame
  var wav = header(rate, data_size), block = List.filled(256 * channels, F32(0.0))
  while wav.size < header_size + data_size {
    synth.fill(edit block)
    for sample in block {
      wav.put_le16(u16.wrap((F64(sample) * 32_767.0).to_int_clamped()))
    }
  }

  wav.truncate(header_size + data_size)
  wav
}

fn header(rate: Int, data_size: Int) -> List<u8> {
  var bytes = List<u8>()
  bytes.extend("RIFF")
  bytes.put_le32(u32(header_size - 8 + data_size))
  bytes.extend("WAVEfmt ")
  bytes.put_le32(16)  // This is the size of the format's description.
  bytes.put_le16(1)   // The samples are plain integers.
  bytes.put_le16(channels)
  bytes.put_le32(u32(rate))
  bytes.put_le32(u32(rate * bytes_per_frame))
  bytes.put_le16(bytes_per_frame)
  bytes.put_le16(16)  // Each sample has this many bits.
  bytes.extend("data")
  bytes.put_le32(u32(data_size))
  bytes
}
