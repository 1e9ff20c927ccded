// All that `float` takes on trust. Each is checked whenever it matters, and calls one of these
// if it's false. extremes.tests tries them on the most extreme ships.

pub fn sine_and_cosine_disagree() -> never {
  panic("the squares of a sine and a cosine add up to 1")
}

pub fn ballast_overflows() -> never { panic("every hull has room for its ballast") }
pub fn weight_has_no_center() -> never { panic("whatever has weight has a center") }
pub fn center_is_out_of_reach() -> never { panic("both centers are within 20 m of the keel") }
