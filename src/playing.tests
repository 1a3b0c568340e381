// Helpers for tests that play whole weeks.
import random
import ./cast { Lodger }
import ./house { House, NoteId }

pub type Move = deliver(NoteId, Lodger) | next_day

// A legal move. Days are long enough for most questions to be answered, and some contradicted.
pub fn random_move(house: House, edit rng: random.Rng) -> Move {
  id = rng.choice(house.in_lift()) else return :next_day
  if rng.below(30) == 0 { return :next_day }
  :deliver(id, Lodger.all[rng.below(5)])
}
