import ./helpers { bridge }

test "the spider walks to her seat, and finds another when it's cut from under her" {
  var harp = bridge(), spider = Spider(harp)
  spider.seat = :along(0, 0.5)
  while not spider.advance(harp, 0.02) {}
  expect spider.position.distance_to(at(602.0, 288.0)) < 2.0

  _ = harp.cut(0, 0.5)
  harp.tidy()
  while not spider.advance(harp, 0.02) {}
  expect spider.seat is :end(:perch(_))
}
