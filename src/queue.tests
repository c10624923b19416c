import ./calendar { march }

const two_to_three = Limits { min_homes: 2, max_homes: 3, max_wait_days: 10 }

// Each home is its name and the day of March on which it began to wait. Today is the 20th.
fn chosen(available: [(Str, Int)], booked: [(Str, Int)] = []) -> Text {
  choose(places(available), places(booked), two_to_three, march(20)).map(it => it.home_id).join(" ")
}

fn places(homes: [(Str, Int)]) -> List<Place> {
  homes.map(((home_id, day)) => Place { home_id, waiting_since: march(day) })
}

test "a day needs the minimum" {
  expect chosen([]) == ""
  expect chosen([("a", 15)]) == ""
  expect chosen([("a", 15), ("b", 16)]) == "a b"
}

test "one home is enough once it has passed the maximum wait, and not when it has just reached it" {
  expect chosen([("a", 10)]) == ""
  expect chosen([("a", 9)]) == "a"
}

test "the longest-waiting go first, and a tie goes to the home that was added first" {
  expect chosen([("e", 19), ("d", 15), ("c", 15), ("b", 14), ("z", 11)]) == "z b c"
}

test "homes that are already booked count toward both limits" {
  expect chosen([("a", 15)], booked: [("x", 18)]) == "a"
  expect chosen([("b", 16), ("a", 15)], booked: [("x", 18), ("y", 18)]) == "a"
  expect chosen([("a", 1)], booked: [("w", 18), ("x", 18), ("y", 18), ("z", 18)]) == ""
}
