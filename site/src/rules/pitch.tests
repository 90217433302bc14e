type Length = Int where 1 <= it <= 1500

// 500 units of silk that rest at 400 have a tension of 9/16, and 400,000 × 3/4 ÷ 1,000 is 300.
expect of_span(500.0, 400.0) == 300.0

// Half the length at the same tension is an octave higher.
expect of_span(250.0, 200.0) == 600.0

expect of_span(399.0, 400.0) is none
expect of_span(400.0, 400.0) is none
expect of_span(401.0, 400.0) is none
expect of_span(403.0, 400.0) is not none
expect of_span(0.0, 0.0) is none
expect of_span(4.0, 0.0) == highest

test "stretching a taut span raises its pitch" (length: Length, rest: Length) {
  before = of_span(F64(length), F64(rest)) else return
  expect of_span(F64(length + 1), F64(rest)) is some(after) and after > before
}

test "a pitch leads back to the rest length that gave it" (length: Length, rest: Length) {
  hertz = of_span(F64(length), F64(rest)) else return
  expect rest_for(F64(length), hertz).is_near(F64(rest), 0.001)
}
