// What the simulated classes in the other modules' tests have in common.

pub trait Simulation { has_selection(self) -> Bool }

// Plays rounds until there's a selection, and returns how many it took. That has to be at most
// `limit`.
pub fn play_until_selection<T: Simulation>(
  edit simulation: T,
  limit: Int,
  round: fn(edit T),
) -> Int {
  var rounds = 0
  while not simulation.has_selection() {
    expect rounds < limit
    round(edit simulation)
    rounds += 1
  }

  rounds
}
