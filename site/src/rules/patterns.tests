import ./aim
import ./helpers { expect_a_whole_tuning, tip }

fn is_in_tune(harp: Harp, scale: Scale) -> Bool {
  harp.web.spans.all((id, _) => harp.pitch(id) is some(hertz) and scale.is_in_tune(hertz))
}

expect Pattern.all.map(pattern => pattern.woven(:moonrise).web.spans.size) == [71, 72, 17, 0]

test "every span of every pattern is taut and in tune, in every scale" {
  for scale in Scale.all {
    for pattern in Pattern.all { expect is_in_tune(pattern.woven(scale), scale) }
  }
}

test "a new thread puts a web out of tune, and tuning brings it to any scale" {
  scale = each(Scale.moonrise, :midnight, :blossom, :mist)
  var harp = each(Pattern.orb, :rosette, :lyre).woven(:moonrise)

  // The tie is off the middle, since the halves of a tight string are its octave, and stay in tune.
  _ = harp.spin(:along(8, 0.45), tip(:right_upper), :moonrise)
  expect not is_in_tune(harp.settled(), :moonrise)
  taut = harp.settled().pitches().keys()

  harp.tune(scale)
  tuned = harp.settled().pitches()
  expect tuned.all((_, hertz) => scale.is_in_tune(hertz))
  expect taut.all(id => tuned.has(id))
}

test "one tuning is enough for a web that's half cut down" {
  var harp = each(Pattern.orb, :rosette).woven(:moonrise)
  for touch in aim.crossed(harp, at(860.0, 200.0), at(each(300.0, 500.0, 700.0), 690.0)) {
    if harp.web.spans.has(touch.span) { _ = harp.cut(touch.span, touch.share) }
  }

  scale = each(Scale.moonrise, :blossom)
  harp.tune(scale)
  expect harp.settled().pitches().count((_, hertz) => not scale.is_in_tune(hertz)) == 0
}

test "whichever span of a pattern is cut, tuning to any scale keeps the rest sounding" {
  set_time_limit(180s)
  woven = each(Pattern.orb, :rosette, :lyre).woven(:moonrise)
  scale = each(Scale.moonrise, :midnight, :blossom, :mist)
  for id, _ in woven.web.spans {
    var harp = copy woven
    _ = harp.cut(id, 0.5)
    expect_a_whole_tuning(harp.settled(), scale)
  }
}
