test read_length {
  "3"      => 300
  " 3.6 "  => 360
  "3,25"   => 325
  ".1"     => 10
  "15.00"  => 1500
  "3.524"  => 352
  "1.005"  => 101
  "14.999" => 1500
}

test "anything but a length from 0.10 to 15.00 m is refused" {
  expect read_length(
    each("0.09", "0.099", "15.01", "15.001", "0", "-3", "1e300")
  ) fails TypingError.out_of_range
  expect read_length(each("", " ", "abc", "NaN", "3.1.4", "3 4")) fails TypingError.not_a_number
}

test "every length reads back as it's shown" {
  for length in 10..=1500 {
    expect centimeters_in(meters_in(length)) == length
    expect read_length(figure_of(meters_in(length))) == length
  }
}

test stepped {
  352, -10  => 342
  352, 1    => 353
  15, -10   => 10
  1495, 10  => 1500
  1500, 1   => 1500
  7, -1     => none
  7, 1      => 10
  1600, 10  => none
  1600, -10 => 1500
}
