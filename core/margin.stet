// Whether a tuning's gain is more than luck. `squares` is the sum of the squares of the touched
// groups' gains, which can pass 64 bits at about 80,000 items.

pub type Conclusion = better | worse | unclear

pub fn margin_for(squares: i128) -> F64 { 2.0 * F64(squares).sqrt() }

// It compares squares, since a rounded margin could land on the wrong side of the gain.
pub fn conclusion_for(gain: Int, squares: i128) -> Conclusion {
  if i128(gain) * gain <= 4 * squares { :unclear } else if gain > 0 { :better } else { :worse }
}
