// The inputs that several routes read.

pub type Name = Text
  where not it.is_blank() and it.char_count() <= 100, "has to be 1 to 100 characters, and not blank"
