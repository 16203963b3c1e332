// The response of stages in a row. Everything here is low-pass, with frequencies as multiples of
// the filter's cutoff. A high-pass filter is the mirror image of one.

// A stage's transfer function, which has unity gain at 0.
pub type Section = first_order(frequency: F64) | second_order(frequency: F64, q: F64)

// Returns the power that goes in, divided by the power that comes out.
fn Section.loss(self, at: F64) -> F64 {
  match self {
    :first_order(frequency) => 1.0 + (at / frequency).powi(2)
    :second_order(frequency, q) => {
      ratio = at / frequency
      (1.0 - ratio * ratio).powi(2) + (ratio / q).powi(2)
    }
  }
}

// Decibels are added, since the product of the losses could overflow.
pub fn gain_db(sections: [Section], at: F64) -> F64 {
  var gain = 0.0
  for section in sections { gain -= 10.0 * section.loss(at).log10() }
  gain
}

// Parts that are far off their targets can make a peak of any sharpness, which a fixed grid would
// miss. But the gain only bends sharply near a pole, so the scans below take steps that are a small
// share of the distance to the nearest one.

fn Section.distance_to_pole(self, at: F64) -> F64 {
  match self {
    :first_order(frequency) => frequency.hypot(at)
    :second_order(frequency, q) if q <= 0.5 => {
      lower_pole = frequency * 2.0 * q / (1.0 + (1.0 - 4.0 * q * q).sqrt())
      lower_pole.hypot(at)
    }
    :second_order(frequency, q) => {
      damping = 0.5 / q
      (frequency * damping).hypot(at - frequency * (1.0 - damping * damping).sqrt())
    }
  }
}

fn distance_to_pole(sections: [Section], at: F64) -> F64 {
  var nearest = F64.infinity()
  for section in sections { nearest = min(nearest, section.distance_to_pole(at)) }
  nearest
}

// Returns the most that the gain can stray from the straight line between the ends of a step, which
// covers this share of the distance to the nearest pole. A pole at a distance d adds at most
// 8.69 dB / d² to the gain's second derivative, and a section has at most two.
fn bulge_db(section_count: Size, share: F64) -> F64 {
  2.0 * F64(section_count) * 8.69 * (share / (1.0 - share)).powi(2) / 8.0
}

const half_power_db = -3.010299956639812

// Returns the highest frequency at which the gain is at half power.
pub fn half_power(sections: [Section]) -> F64 {
  // From twice its own frequency on, a section lets through a fifth of the power or less.
  var at = 0.0
  for section in sections {
    (:first_order(frequency) | :second_order(frequency, _)) = section
    at = max(at, 2.0 * frequency)
  }

  // A step down is only taken if the gain is below half power all the way along it. So the steps
  // shrink to nothing at the first crossing that they come to.
  var step = at
  while step > at * 1e-14 {
    distance = distance_to_pole(sections, at)
    step = min(step, distance / 4.0)
    higher_end = max(gain_db(sections, at), gain_db(sections, at - step))
    if higher_end + bulge_db(sections.size, step / distance) < half_power_db {
      at -= step
      step *= 2.0
    } else {
      step /= 2.0
    }
  }

  at
}

// Two filters have ten sections at most, so between samples this far apart, the difference in their
// gains bulges by less than 0.0001 dB.
const deviation_share = 0.002

// Returns the largest difference between two gains from 0 to the cutoff, in dB.
pub fn deviation_db(built: [Section], ideal: [Section]) -> F64 {
  // Both gains start at 0 dB.
  var at = 0.0, largest = 0.0
  while at < 1.0 {
    distance = min(distance_to_pole(built, at), distance_to_pole(ideal, at))
    at = min(at + deviation_share * distance, 1.0)
    largest = max(largest, (gain_db(built, at) - gain_db(ideal, at)).abs())
  }

  largest
}
