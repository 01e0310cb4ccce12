test "a weight is shown to the nearest hundred, unless it's under a hundred" {
  (weight, shown) = each(
    (0, 0),
    (1, 1),
    (49, 49),
    (50, 50),
    (99, 99),
    (100, 100),
    (149, 100),
    (150, 200),
    (1249, 1200),
    (1250, 1300),
    (13_164, 13_200),
    (999_950, 1_000_000),
  )
  sign = each(1, -1)
  expect Precision.rounded.figure(sign * weight) == sign * shown
  expect Precision.exact.figure(sign * weight) == sign * weight
}

test "a round figure is written as an exact one is" {
  rounded = Precision.rounded
  expect rounded.pounds(13_164) == "13,200 lb" and rounded.number(-1250) == "−1,300"
  expect [1210, 30, 0, -250].map(it => rounded.signed(it)) == ["+1,200", "+30", "0", "−300"]
}
