// A small reverb. Four delays feed one another through a mix that keeps their energy, less a loss.

type Delay { samples: List<F64>, at: Int = 0, heard: F64 = 0.0 }

pub type Room { delays: List<Delay> }

const delay_seconds = [0.0437, 0.0599, 0.0731, 0.0893]
const feedback = 0.76
const brightness = 0.4
const wetness = 0.2

pub fn Room.new(rate: F64) -> Room {
  Room {
    delays: delay_seconds.map(seconds => Delay {
      samples: List.filled((seconds * rate).to_int_clamped(1, 100_000), 0.0),
    }),
  }
}

// Adds the room's echoes to a block of samples, which alternate left and right.
pub fn Room.echo(edit self, edit block: [F32]) {
  for frame in 0..(block.size / 2) {
    // The tiny offset stops a long silence from decaying into numbers that are slow to multiply.
    input = F64(block[2 * frame] + block[2 * frame + 1]) / 2.0 + 1.0e-20

    var total = 0.0
    for edit delay in @delays {
      delay.heard += brightness * (delay.samples[delay.at] - delay.heard)
      total += delay.heard
    }

    for edit delay in @delays {
      delay.samples[delay.at] = input + feedback * (delay.heard - total / 2.0)
      delay.at = (delay.at + 1) % delay.samples.size
    }

    block[2 * frame] += F32(wetness * (@delays[0].heard + @delays[2].heard))
    block[2 * frame + 1] += F32(wetness * (@delays[1].heard + @delays[3].heard))
  }
}
