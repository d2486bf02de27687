import ../sample { Sample, climb, path_length }
import ./motion { Span }

// The settings that decide how guesses are made and scored. `ink.Settings` explains each of them.
pub data Policy {
  max_guesses: u8,
  tolerance: u16? = none,
  span: Span = 1,
  reach: u16? = none,
  swell: u16? = none,
}

// Whether guesses may make this path, which starts at a real sample.
pub spec fn Policy.allows(self, path: [Sample]) -> Bool {
  if @reach is some(reach) and path_length(path) > reach { return false }
  if @swell is some(swell) and climb(path) > swell { return false }
  true
}
