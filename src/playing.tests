// Helpers for tests that play whole weeks.
import random
import ./cast { Lodger }
import ./house { House, NoteId }

pub type Move = deliver(NoteId, Lodger) | next_day

// A legal move. Days are long enough for most questions to be answered, and some contradicted.
pub fn random_move(house: House, edit rng: random.Rng) -> Move {
  id = rng.choice(house.in_lift()) else return :next_day
  if rng.below(30) == 0 { return :next_day }
  :deliver(id, Lodger.all[rng.below(5)])
}

// A week that wins every wager, as "note floor" or "next", up to Wednesday night.
pub const perfect_week = "1 2, 6 4, 2 1, 5 3, 7 5, 8 2, 3 2, 4 3, next, "
  + "14 1, 16 4, 10 1, 13 3, 11 3, 17 5, 12 5, 18 2, next, "
  + "15 1, 20 4, 21 4, 24 1, 25 2, 22 2, 26 3, 9 4"

pub fn house_after(moves: Str) -> House {
  var house = House.new()
  for move in moves.split(',') {
    match move.words().filter_map(word => word.to_int()) {
      [note, floor] => _ = house.deliver(note - 1, Lodger.all[floor - 1])
      else => house.next_day()
    }
  }

  house
}
