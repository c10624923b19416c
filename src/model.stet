// The records that the server saves. A form shows the message that follows each `where`.

pub type Name = Text
  where not it.is_blank() and it.char_count() <= 100, "Enter a name of up to 100 characters."

// ## Buildings

pub type Address = Text where it.char_count() <= 200, "Keep the address to 200 characters."
pub type HomeCount = Int where 1 <= it <= 99, "Choose from 1 to 99 homes."
pub type WaitDays = Int where 1 <= it <= 999, "Choose from 1 to 999 days."

pub data Limits { min_homes: HomeCount = 4, max_homes: HomeCount = 8, max_wait_days: WaitDays = 45 }
  where min_homes <= max_homes, "The fewest homes can't be more than the most."

pub data Building { name: Name, address: Address, limits: Limits = Limits {} }
