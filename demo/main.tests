// The mains and the generator both fail with a chance of 2e-5, and a flood comes with one of 1e-3.
// Over 100 years that alone is a risk of nearly 2e-6.
test "more gates are no help when the power is out" {
  expect design(2, 6).overtops.rank(parse("1.9e-6")) == :more_likely
}
