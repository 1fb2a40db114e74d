// Whether a tuning's gain is more than luck. `squares` is the sum of the squares of the touched
// groups' gains, which can pass 64 bits at about 80,000 items.

pub type Conclusion = better | worse | unclear

pub fn margin_for(squares: i128) -> F64 { 2.0 * F64(squares).sqrt() }

// It compares squares, since a rounded margin could land on the wrong side of the gain.
pub fn conclusion_for(gain: Int, squares: i128) -> Conclusion {
  require squares >= 0
  claim follows_from(result, gain, squares)

  if i128(gain) * gain <= 4 * squares { :unclear } else if gain > 0 { :better } else { :worse }
}

// A gain is beyond the margin just if its square is above the margin's, which is `4 * squares`.
pub spec fn follows_from(conclusion: Conclusion, gain: Int, squares: Int) -> Bool {
  is_beyond = gain * gain > 4 * squares
  (conclusion is :better) == (is_beyond and gain > 0)
    and (conclusion is :worse) == (is_beyond and gain < 0)
}
