// When two names are the same building, or the same apartment.
import unicode

// "Elm Court" and "elm  COURT" have one key. A space between two numbers is kept, since the names
// "Block 1 12" and "Block 11 2" are different buildings.
pub fn building_key(name: Str) -> Text {
  var key = ""
  for word in unicode.name_key(name).split(' ') {
    if key.bytes.last() is some('0'..='9') and word.bytes.first() is some('0'..='9') {
      key.add(" ")
    }

    key.add(word)
  }

  key
}

expect building_key(" Block 4 b") == building_key("block4B")
  and building_key("Block 1-12") != building_key("Block 11-2")

pub type ApartmentKey = letters_and_numbers(Text) | whole_name(Text)

const opening_words: [Str] = ["apt", "apartment", "flat", "unit"]

// "4B", "#4-b" and "Apt. 04B" have one key, but "1-12" and "11-2" don't. If that leaves nothing of
// a name, such as "Flat", it's compared as a building's is.
pub fn apartment_key(name: Str) -> ApartmentKey {
  var key = "", follows_number = false
  for i, part in parts_of(unicode.name_key(name)) {
    if i == 0 and not part.is_number and opening_words.has(part.text) { continue }
    if part.is_number and follows_number { key.add(" ") }
    key.add(part.text)
    follows_number = part.is_number
  }

  if key.is_empty() { :whole_name(building_key(name)) } else { :letters_and_numbers(key) }
}

data Part { text: Text, is_number: Bool }

// Returns a name's words, and its numbers without their leading zeros.
fn parts_of(name: Str) -> List<Part> {
  var parts = List<Part>(), follows_gap = true
  for c in name.chars {
    if is_gap(c) {
      follows_gap = true
      continue
    }

    digit = unicode.digit_value(c)
    is_number = digit is not none
    if follows_gap or parts.last()?.is_number != is_number {
      parts.push(Part { text: "", is_number })
    }

    edit text = parts[parts.size - 1].text
    if text == "0" { text.clear() }
    if digit is some(value) { text.add("{value}") } else { text.push_char(c) }
    follows_gap = false
  }

  parts
}

// A letter's accent isn't a gap, and nor is a number such as "½" or "Ⅳ".
fn is_gap(c: Char) -> Bool {
  not (unicode.is_letter(c)
    or unicode.category(c) is :decimal_number | :letter_number | :other_number | :nonspacing_mark
      | :spacing_mark)
}
