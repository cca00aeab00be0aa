test "an angle is rounded to the nearest hundredth of a degree, alike on both sides" {
  expect [15.004, 15.006, -15.004, -15.006, 90.0].map(angle => centidegrees(angle.to_radians()))
    == [1500, 1501, -1500, -1501, 9000]
}
