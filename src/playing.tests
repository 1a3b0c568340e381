// Helpers for tests that play whole weeks.
import random
import ./cast { Lodger }
import ./command { Mistake }
import ./house { House, NoteId, Refusal }
import ./prose { replies_to }
import ./wording { Phrase, Question }

pub type Move = deliver(NoteId, Lodger) | ring(Lodger) | next_day

// A ring may be refused, but no other move is.
pub fn play(edit house: House, move: Move) {
  match move {
    :deliver(id, reader) => _ = house.deliver(id, reader)
    :ring(lodger) => _ = house.ring(lodger) catch _ { return }
    :next_day => _ = house.next_day()
  }
}

// ## Weeks that are written out

// A week that wins every wager, up to Wednesday night.
pub const perfect_week = "1 2, 6 4, 2 1, 5 3, 7 5, 8 2, 3 2, 4 3, next, "
  + "14 1, 19 4, 10 1, 13 3, 11 3, 20 5, 12 5, 21 2, next, "
  + "15 1, 23 4, 24 4, 27 1, 28 2, 25 2, 29 3, 9 4, 22 5, 30 3"

// The Major is refused, is accepted at the second time of asking, and is to call on rent day.
pub const second_chance = "2 4, 6 2, 1 5, 7 1, next, 10 3, 14 3, 15 2, next, 17 5, 22 2"

// Plays moves as they're typed into the game. One that's mistyped or refused fails the test.
pub fn house_after(moves: Str) -> House {
  var house = House.new()
  for move in moves.split(',') {
    match command.parse(move) {
      :send(number, reader) => _ = house.deliver(number - 1, reader)
      :ring(lodger) => _ = house.ring(lodger)
      :next => _ = house.next_day()
      else => fail NotAMove {}
    }
  }

  house
}

type NotAMove {}

test "a written ring is played as a ring, and a slip isn't played at all" {
  rung = house_after("3 3, ring 3")
  expect rung.day == :monday and rung.notes[6].wording == :question(:gladstone)
  expect house_after("ring 3") fails Refusal.nothing_to_send(:finch)
  expect house_after("nxet") fails Mistake.unknown_command
  expect house_after(each("look", "1 5,")) fails NotAMove {}
}

// ## Weeks that are generated

pub type Style =
  | at_random  // makes any legal move
  | scheming   // plays to win the wagers
  | meddling   // changes people's minds about Monday, which the other styles hardly ever do
  | ringing    // plays at random or meddles, and rings far more often than Cook allows

// The moves of a whole week, and the house as they leave it on Thursday.
pub data Week { style: Style, moves: List<Move>, house: House }

// The same weeks every time, so that a failure repeats.
pub fn weeks(count: Int, style: Style) -> List<Week> {
  List.filled_by(count, seed => week(style, seed))
}

// Half are played at random and half to win, which between them reach every ending.
pub fn mixed_weeks(count: Int) -> List<Week> {
  weeks(count / 2, :at_random) + weeks(count / 2, :scheming)
}

fn week(style: Style, seed: Int) -> Week {
  var rng = random.new(seed), schemer = Schemer.new(seed)
  var house = House.new(), moves = List<Move>()
  meddles_between_rings = seed % 2 == 1
  while not house.is_over() {
    move = match style {
      :at_random => random_move(house, edit rng)
      :scheming => schemer.move(house)
      :meddling => meddling_move(house, edit rng)
      :ringing if rng.below(5) == 0 => random_ring(edit rng)
      :ringing if meddles_between_rings => meddling_move(house, edit rng)
      :ringing => random_move(house, edit rng)
    }

    play(edit house, move)
    moves.push(move)
  }

  // The bell is tried on Thursday too, when it has to be refused.
  if style == :ringing { moves.push(random_ring(edit rng)) }
  Week { style, moves, house }
}

pub fn random_ring(edit rng: random.Rng) -> Move { :ring(Lodger.all[rng.below(5)]) }

// A legal move. Days are long enough for most questions to be answered, and some contradicted.
pub fn random_move(house: House, edit rng: random.Rng) -> Move {
  id = rng.choice(house.in_lift()) else return :next_day
  if rng.below(30) == 0 { return :next_day }
  :deliver(id, Lodger.all[rng.below(5)])
}

// A player who is after one reply for each question, and slips now and then. Random moves seldom
// win a wager, so these weeks are the ones that reach the happy endings and the near misses.
type Schemer { rng: random.Rng, wanted: List<Phrase> }

fn Schemer.new(seed: Int) -> Schemer {
  var rng = random.new(seed), wanted = List<Phrase>()
  for question in Question.all {
    replies = replies_to(question)
    wanted.push(replies[rng.below(replies.size)])
  }

  // Each thing that a wager asks for is aimed at in most weeks.
  yeses = [Phrase.yes, :washed, :floor_dry, :wobbling]
  time = [Phrase.floor_dry, :eleven, :midnight, :wobbling, :thursday][rng.below(5)]
  aims: List<(Question, Phrase)> = [
    (:hand, yeses[rng.below(yeses.size)]),
    (:appeal, yeses[rng.below(yeses.size)]),
    (:in_kind, yeses[rng.below(yeses.size)]),
    (:eggs, :eleven),
    (:stocking, :washed),
    (:rent_day, time),
    (:call, time),
    (:cool, wanted[Int(Question.gladstone)]),
    (:verses, wanted[Int(Question.shillings)]),
  ]

  for (question, phrase) in aims {
    if rng.below(5) > 0 { wanted[Int(question)] = phrase }
  }

  Schemer { rng, wanted }
}

fn Schemer.move(edit self, house: House) -> Move {
  if @rng.below(15) == 0 { return random_move(house, edit @rng) }
  var helpful = List<Move>()
  for id in house.in_lift() {
    for reader in Lodger.all {
      if @would_help(house, id, reader) { helpful.push(:deliver(id, reader)) }
    }
  }

  if helpful.is_empty() and house.day == :wednesday { helpful = mopping_up(house) }
  @rng.choice(helpful) else :next_day
}

// The fifth wager needs postscripts answered too, and any reply will do for those.
fn mopping_up(house: House) -> List<Move> {
  var moves = List<Move>()
  for id in house.in_lift() {
    for reader in Lodger.all {
      var mind = copy house.mind(reader)
      reaction = mind.receive(house.notes[id].wording)
      if reaction is :replied(_, _)
          or (reaction is :fitted(question) and question.is_postscript()) {
        moves.push(:deliver(id, reader))
      }
    }
  }

  moves
}

fn Schemer.would_help(self, house: House, id: NoteId, reader: Lodger) -> Bool {
  wording = house.notes[id].wording
  var mind = copy house.mind(reader)
  match mind.receive(wording) {
    // A notice would take whatever came, so it's got out of the way with its own question.
    :fitted(question) if question.form == :notice => wording == :question(question)
    :fitted(question) => wording == :reply(@wanted[Int(question)])
    :replied(_, phrase) => @is_short_of(house, phrase)
    :repeated(_, _) | :contradicted(_) | :puzzled => false
  }
}

fn Schemer.is_short_of(self, house: House, phrase: Phrase) -> Bool {
  needed = Question.all.count(question => {
    @wanted[Int(question)] == phrase and house.mind(question.asker).open.has(question)
  })

  needed > house.in_lift().count(id => house.notes[id].wording == :reply(phrase))
}

// Aims at changing people's minds about Monday.
fn meddling_move(house: House, edit rng: random.Rng) -> Move {
  var best = List<Move>(), useful = List<Move>()
  for id in house.in_lift() {
    for reader in Lodger.all {
      var mind = copy house.mind(reader)
      match mind.receive(house.notes[id].wording) {
        :fitted(question) if question.day == :monday => best.push(:deliver(id, reader))
        :contradicted(conflict) if conflict.question.day == :monday and house.day != :monday =>
          best.push(:deliver(id, reader))
        :fitted(_) | :replied(_, _) | :repeated(_, _) => useful.push(:deliver(id, reader))
        :contradicted(_) | :puzzled => {}
      }
    }
  }

  if rng.below(40) == 0 { return :next_day }
  if rng.below(3) > 0 and rng.choice(best) is some(move) { return move }
  rng.choice(useful) else :next_day
}
