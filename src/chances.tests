import ./singles { Single, Singles }

// Returns the chance of one choice, among all those with the same `intended`.
pub fn chance_of(singles: Singles, single: Single) -> F64 {
  choices = if single.intended is some(char) { singles.at_char(char) } else { singles.at_gap }
  observed = single.observed else return choices.nothing
  choices.writes(observed, singles.random_share(observed), single.intended == observed)
}
