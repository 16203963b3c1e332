// The sections that make an ideal filter of each family.

import math { pi }

import ./cascade { Section }

pub type Order = Int where 1 <= it <= 10, "must be from 1 to 10"
pub type Ripple = F64 where 0.01 <= it <= 3.0, "must be from 0.01 to 3 dB"

// The shape of a filter's response.
pub type Family =
  // The flattest passband. The gain is at half power at the cutoff.
  | butterworth
  // The flattest delay. The gain is at half power at the cutoff.
  | bessel
  // Type I, whose cutoff is the edge of the ripple band. Even orders ripple above 0 dB, and odd
  // orders below.
  | chebyshev(ripple_db: Ripple)

// Returns the low-pass sections in order of rising Q, after the first-order one of an odd order.
pub fn Family.sections(self, order: Order) -> List<Section> {
  match self {
    :butterworth => sections_at_angles(order, 1.0, angle => :second_order(1.0, 0.5 / angle.sin()))
    :bessel => bessel_sections[order - 1]
    :chebyshev(ripple_db) => {
      // The poles lie on an ellipse, whose half-axes are the sinh and cosh of this.
      epsilon = (F64(10).pow(ripple_db / 10.0) - 1.0).sqrt()
      shape = (1.0 / epsilon).asinh() / F64(order)
      sections_at_angles(order, shape.sinh(), angle => {
        decay = shape.sinh() * angle.sin()
        frequency = decay.hypot(shape.cosh() * angle.cos())
        :second_order(frequency, frequency / (2.0 * decay))
      })
    }
  }
}

// Each pair of poles has an angle from the imaginary axis, and the smaller it is, the higher the Q.
fn sections_at_angles(
  order: Order,
  real_pole: F64,
  section_at: fn(F64) -> Section,
) -> List<Section> {
  var sections = List<Section>()
  if order % 2 == 1 { sections.push(:first_order(real_pole)) }
  for pair in reverse 0..order / 2 {
    sections.push(section_at(pi * F64(2 * pair + 1) / F64(2 * order)))
  }

  sections
}

// The factors of each order's reverse Bessel polynomial, scaled to put half power at 1. They have
// no formula, so a test multiplies them out again.
const bessel_sections: List<List<Section>> = [
  [:first_order(1.0)],
  [:second_order(1.272019649514069, 0.5773502691896257)],
  [:first_order(1.3226757999104448), :second_order(1.4476171331469874, 0.6910466258250713)],
  [
    :second_order(1.4301715599939904, 0.5219345816689801),
    :second_order(1.603357516216973, 0.8055382818416658),
  ],
  [
    :first_order(1.502316271447479),
    :second_order(1.5563471222969236, 0.5635356208514565),
    :second_order(1.7553777766370968, 0.9164773739482478),
  ],
  [
    :second_order(1.6039191287737986, 0.51031782474877),
    :second_order(1.6891682676204605, 0.6111945468780026),
    :second_order(1.9047076123027624, 1.023313953826724),
  ],
  [
    :first_order(1.6843681792731802),
    :second_order(1.7163560448708646, 0.5323556978995465),
    :second_order(1.8224174788579959, 0.6608213892970801),
    :second_order(2.0494909002691073, 1.126257541983041),
  ],
  [
    :second_order(1.778465911774649, 0.50599106939747),
    :second_order(1.8320926011985827, 0.5596091647957911),
    :second_order(1.9531957590220648, 0.710852074441698),
    :second_order(2.188726230527439, 1.2256694254081706),
  ],
  [
    :first_order(1.8566005012280036),
    :second_order(1.8784042242800303, 0.5197086240451079),
    :second_order(1.947865134225874, 0.5894060996874937),
    :second_order(2.080405435862794, 0.7606110044103226),
    :second_order(2.322332358362583, 1.3219115847364684),
  ],
  [
    :second_order(1.9427041916592662, 0.5039127272756408),
    :second_order(1.9805531088151567, 0.5375521513252268),
    :second_order(2.062207317926646, 0.6204701555564781),
    :second_order(2.2037526259305142, 0.8097909648413959),
    :second_order(2.4506268430546236, 1.415308869163426),
  ],
]
