test "a full cart takes no new line, but its lines can still change" {
  var checkout = Checkout {}
  for i in 0..100 { expect checkout.set_quantity("p{i}", 1) }
  expect not checkout.set_quantity("another", 1)
  expect checkout.set_quantity("p0", 2)
}
