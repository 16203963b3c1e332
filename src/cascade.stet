// The response of stages in a row. Everything here is low-pass, with frequencies as multiples of
// the filter's cutoff. A high-pass filter is the mirror image of one.

// A stage's transfer function, which has unity gain at 0.
pub type Section = first_order(frequency: F64) | second_order(frequency: F64, q: F64)

// Returns the power that goes in, divided by the power that comes out.
fn Section.loss(self, at: F64) -> F64 {
  match self {
    :first_order(frequency) => 1.0 + (at / frequency).powi(2)
    :second_order(frequency, q) => {
      ratio = at / frequency
      (1.0 - ratio * ratio).powi(2) + (ratio / q).powi(2)
    }
  }
}

// Decibels are added, since the product of the losses could overflow.
pub fn gain_db(sections: [Section], at: F64) -> F64 {
  var gain = 0.0
  for section in sections { gain -= 10.0 * section.loss(at).log10() }
  gain
}
