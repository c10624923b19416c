import unicode

// Two people may type one name differently, as in "4B" and "4 b". Both then have the same key.
pub fn key_of(name: Str) -> Text { unicode.name_key(name).replace(" ", "") }

expect key_of(" 4 b") == key_of("4B") and key_of("1-12") != key_of("11-2")
