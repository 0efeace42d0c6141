test "a throw reads back as it was written" (throw: Throw) {
  expect read_throw(write_throw(throw)) == throw
}

test "a throw that's malformed or out of range is ignored" {
  expect read_throw(each("", "1_2", "1_2_3_4", "360_0_0", "0_81_0", "0_0_-1", "a_b_c")) is none
}

test "a planet that doesn't exist is ignored" {
  expect read_planet(each("", "0", "-3", "100000", "99999999999999999999", "two")) is none
}

test "an expedition is read only if all five of its planets are uncharted ones" {
  expect read_expedition("9") == 9 and read_expedition("99995") == 99_995
  expect read_expedition(each("", "8", "99996", "x", "9.5")) is none
}

test "a size is read only if the dial can show it" {
  expect read_size("1000") == 1000 and read_size("12000") == 12_000
  expect read_size(each("", "0", "500", "12500", "3250", "-3000", "3,000", "3e3", "x")) is none
}
