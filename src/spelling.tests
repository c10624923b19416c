type Number = Int where 1 <= it <= 999

test "two numbers are the same apartment only if they're divided at the same place" (
  floor: Number,
  door: Number,
) {
  (digits, gap) = ("{floor}{door}", each(" ", "  ", "-", "/", "."))
  typed = key_of("{floor}{gap}{door}")
  expect typed != key_of(digits)
  for at in 1..digits.size {
    expect (key_of("{digits[..at]}{gap}{digits[at..]}") == typed) == (digits[..at] == "{floor}")
  }
}

test "capitals and spaces that divide no numbers make no difference" (floor: Number, door: Number) {
  expect key_of(" Block a {floor}  {door} b ") == key_of("BlockA{floor} {door}B")
  expect key_of("{floor} - {door}") == key_of("{floor}-{door}")
}
