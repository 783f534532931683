import ./samples { drake }

test "a wire springs back from any tension up to its elastic limit" {
  expect drake.stretch_after(0.0, each(0.0, 34e3, 60e3)) == 0.0
  expect drake.growth(0.0, 34e3, 0.0).is_near(1.001, 1e-12)
  expect drake.growth(0.0, 0.0, -10.0).is_near(0.99981, 1e-12)
}

test "a stretched wire stays long, and only stretches again under a greater tension" {
  stretch = drake.stretch_after(0.0, 80e3)
  expect stretch == 0.001
  expect drake.growth(stretch, 0.0, 0.0) == 1.001
  expect drake.stretch_after(stretch, each(0.0, 70e3, 80e3, F64.nan())) == stretch
  expect drake.stretch_after(stretch, 100e3) == 0.002
}

test "compliance is the growth's derivative" {
  tension = each(30e3, 70e3, 90e3)
  grown = drake.growth(0.001, tension + 1.0, 0.0) - drake.growth(0.001, tension, 0.0)
  expect drake.compliance(0.001, tension).is_near(grown, 1e-14)
}
