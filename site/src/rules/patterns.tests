import ./helpers { is_all_taut_and_in_tune }

expect Pattern.all.map(pattern => pattern.woven(:moonrise).web.spans.size) == [71, 72, 17, 0]

test "every span of every pattern is taut and in tune, in every scale" {
  for scale in Scale.all {
    for pattern in Pattern.all { expect is_all_taut_and_in_tune(pattern.woven(scale), scale) }
  }
}
