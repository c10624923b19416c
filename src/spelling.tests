type Number = Int where 1 <= it <= 999

test "two numbers are the same apartment only if they're divided at the same place" (
  floor: Number,
  door: Number,
) {
  (digits, gap) = ("{floor}{door}", each(" ", "  ", "-", "/", "."))
  typed = key_of("{floor}{gap}{door}")
  expect typed != key_of(digits)
  for at in 1..digits.size {
    expect (key_of("{digits[..at]}{gap}{digits[at..]}") == typed) == (digits[..at] == "{floor}")
  }
}

test "capitals and spaces that divide no numbers make no difference" (floor: Number, door: Number) {
  expect key_of(" Block a {floor}  {door} b ") == key_of("BlockA{floor} {door}B")
  expect key_of("{floor} - {door}") == key_of("{floor}-{door}")
}

test "only a whole word is dropped from the start of an apartment, and only one" {
  expect apartment_key(each("Apt4B", "(Apartment) 4b", "FLAT #4B")) == apartment_key("4B")
  expect apartment_key(each("Flats 4B", "4B Unit", "Apt Unit 4B", "A pt 4B")) != apartment_key("4B")
  expect apartment_key("Unity") != apartment_key("y")
}

test "an apartment with nothing else in its name is compared as a whole" {
  names = ["Flat", "Unit", "Apt", "Apt.", "Unit Flat", "#", "-", "0"]
  expect Set.of(names.map(it => apartment_key(it))).size == names.size
  expect apartment_key(" FLAT ") == apartment_key("Flat")
}

test "the letters and numbers of any script count in an apartment" {
  (one, other) = each(("12½", "12"), ("4Б", "4В"), ("4é", "4e"), ("4 कि", "4 की"), ("Ⅳ 2", "Ⅴ 2"))
  expect apartment_key(one) != apartment_key(other)
  expect apartment_key("٠٤-Б") == apartment_key("4б")
}
