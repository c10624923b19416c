type Number = Int where 1 <= it <= 999

test "two numbers are the same building only if they're divided at the same place" (
  block: Number,
  house: Number,
) {
  (digits, gap) = ("{block}{house}", each(" ", "  ", "-", "/", "."))
  typed = building_key("{block}{gap}{house}")
  expect typed != building_key(digits)
  for at in 1..digits.size {
    expect (building_key("{digits[..at]}{gap}{digits[at..]}") == typed)
      == (digits[..at] == "{block}")
  }
}

test "capitals and spaces that divide no numbers make no difference to a building" (
  block: Number,
  house: Number,
) {
  expect building_key(" Block a {block}  {house} b ") == building_key("BlockA{block} {house}B")
  expect building_key("{block} - {house}") == building_key("{block}-{house}")
}

test "only a whole word is dropped from the start of an apartment, and only one" {
  expect apartment_key(each("Apt4B", "(Apartment) 4b", "FLAT #4B")) == apartment_key("4B")
  expect apartment_key(each("Flats 4B", "4B Unit", "Apt Unit 4B", "A pt 4B")) != apartment_key("4B")
  expect apartment_key("Unity") != apartment_key("y")
}

test "an apartment with nothing else in its name is compared as a whole" {
  names = ["Flat", "Unit", "Apt", "Apt.", "Unit Flat", "#", "-", "0"]
  expect Set.of(names.map(it => apartment_key(it))).size == names.size
  expect apartment_key(" FLAT ") == apartment_key("Flat")
}

test "the letters and numbers of any script count in an apartment" {
  (one, other) = each(("12½", "12"), ("4Б", "4В"), ("4é", "4e"), ("4 कि", "4 की"), ("Ⅳ 2", "Ⅴ 2"))
  expect apartment_key(one) != apartment_key(other)
  expect apartment_key("٠٤-Б") == apartment_key("4б")
}
