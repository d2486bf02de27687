import ./motion { Span }

// The settings that decide how guesses are made and scored. `ink.Settings` explains each of them.
pub data Policy {
  max_guesses: u8,
  tolerance: u16? = none,
  span: Span = 1,
  reach: u16? = none,
  swell: u16? = none,
}
