test "a rate goes to the nearest multiple, or halfway to the slower" {
  expect [150, 154, 155, 156].map(rate => nearest_multiple(rate, 10, 1, 300))
    == [150, 150, 150, 160]
  expect [112, 113].map(rate => nearest_multiple(rate, 25, 1, 300)) == [100, 125]
  expect nearest_multiple(147, 1, 1, 300) == 147
}

test "but never to zero, or out of its range" {
  expect nearest_multiple(each(1, 5), 10, 1, 300) == 10
  expect nearest_multiple(308, 10, 1, 308) == 300
  expect nearest_multiple(9999, 10, 1, 9999) == 9990
  expect nearest_multiple(104, 10, 102, 115) == 110
}
