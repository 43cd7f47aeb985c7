const crate: Solid = block(Bounds { left: 100.0, top: -50.0, right: 200.0, bottom: 0.0 })

test "a point outside a block is pushed away from its nearest side" {
  expect crate.gap_to(xy(150.0, -80.0)) == Gap { distance: 30.0, normal: xy(0.0, -1.0) }
  expect crate.gap_to(xy(90.0, -20.0)) == Gap { distance: 10.0, normal: xy(-1.0, 0.0) }
}

test "a point inside a block takes the shortest way out" {
  expect crate.gap_to(xy(190.0, -25.0)) == Gap { distance: -10.0, normal: xy(1.0, 0.0) }
}

test "a tilted bar has flat sides and round ends" {
  ruler = bar(zero, xy(40.0, -30.0), 2.0)
  beside = ruler.gap_to(xy(14.0, -23.0))
  expect beside.distance.is_near(8.0, 1e-9) and distance(beside.normal, xy(-0.6, -0.8)) < 1e-9
  expect ruler.gap_to(xy(50.0, -30.0)).distance.is_near(8.0, 1e-9)
}
