test with_places {
  0, 0        => "0"
  1200, 0     => "1200"
  44.1, 2     => "44.10"
  0.05, 3     => "0.050"
  0.999999, 6 => "0.999999"
}

test "an amount fits the places that hold its last digit" {
  expect fits(2.5, 1) and fits(2.5, 6) and fits(0, 0)
  expect not fits(2.5, 0) and not fits(0.000001, 5)
}

test shortest {
  0           => "0"
  100         => "100"
  1200.5      => "1,200.5"
  0.00012     => "0.00012"
  1000.000001 => "1,000.000001"
}
