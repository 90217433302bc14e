import ./patterns { Pattern }

fn shower(harp: Harp, seed: Int) -> List<Drop> {
  var rain = Rain(seed), landed = List<Drop>()
  rain.is_falling = true
  for _ in 0..400 { landed.append(rain.advance(harp, 0.05)) }
  landed
}

expect shower(Harp.bare(), 1).is_empty()

test "twenty seconds of rain play a few notes a second, on many strings" {
  landed = shower(Pattern.lyre.woven(:moonrise), each(1..=5))
  expect 40 <= landed.size <= 80
  expect Set.of(landed.map(drop => drop.target.span)).size >= 9
}
