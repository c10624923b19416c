import unicode

// Two people may type one name differently, as in "4B" and "4 b". Both then have the same key. A
// space between two numbers is kept, since "1 12" and "11 2" are different doors.
pub fn key_of(name: Str) -> Text {
  var key = ""
  for word in unicode.name_key(name).split(' ') {
    if key.bytes.last() is some('0'..='9') and word.bytes.first() is some('0'..='9') {
      key.add(" ")
    }

    key.add(word)
  }

  key
}

expect key_of(" 4 b") == key_of("4B") and key_of("1-12") != key_of("11-2")
