test "a pin with nothing in its way stands just above its tip" {
  expect lay_out([Point { x: 500, y: 400 }], [])[0].head == Point { x: 500, y: 372 }
}

test "a head keeps off a street's name if there's room, and covers one sooner than stray" {
  tip = Point { x: 500, y: 400 }
  above = Sign {
    start: Point { x: 450, y: 380 },
    end: Point { x: 550, y: 380 },
    radius: 7.0,
    is_street_name: true,
  }

  expect not above.is_under(lay_out([tip], [above])[0].head)

  everywhere = Sign { ..above, radius: 2000.0 }
  expect lay_out([tip], [everywhere])[0].head.distance_to(tip) < 30.0
}

test "there's room for more pins than any call has, even on one point at the map's edge" {
  heads = lay_out(List.filled(60, Point { x: 2, y: 798 }), []).map(pin => pin.head)
  expect Set.of(heads).size == 60
}
