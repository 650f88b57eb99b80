const five_off = Coupon { discount: :cents(500) }

test "a coupon applies right up to each of its limits" {
  end = Moment.epoch() + 1h
  coupon = Coupon { ..five_off, minimum_cents: 1000, expires_at: end, max_uses: 2 }
  expect coupon.problem(covered: 1000, uses: 1, now: end - 1ms) is none
  expect coupon.problem(covered: 1000, uses: 1, now: end) == :expired
  expect coupon.problem(covered: 1000, uses: 2, now: end - 1ms) == :used_up
  expect coupon.problem(covered: 999, uses: 1, now: end - 1ms) == :below_minimum
}

expect five_off.problem(covered: 0, uses: 0, now: Moment.epoch()) == :nothing_to_discount
expect five_off.amount_off(300) == 300 and five_off.amount_off(800) == 500
expect Coupon { discount: :percent(12.5) }.amount_off(999) == 125
