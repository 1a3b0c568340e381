import random
import ./playing { house_after, perfect_week, second_chance, weeks }

fn won(house: House) -> List<Wager> { Wager.all.filter(wager => wager.is_won(house)) }

fn lost_after(moves: Str) -> List<Wager> {
  house = house_after(moves)
  Wager.all.filter(wager => not wager.is_won(house))
}

test "doing nothing wins nothing" { expect won(house_after("next, next, next")).is_empty() }

test "an honest lift settles every question, and wins nothing" {
  var house = House.new()
  while not house.is_over() {
    // The postscripts and then the notices are settled first, or they'd take other replies.
    today = Question.all
      .filter(question => house.mind(question.asker).open.has(question))
      .sorted_by(question => (not question.is_postscript(), question.form != :notice))
    for question in today {
      id = house.notes.find_where(note => note.wording == :question(question)) else panic("asked")
      _ = house.deliver(id, question.meant_for)
      expect house.deliver(house.notes.size - 1, question.asker) == :fitted(question)
    }

    _ = house.next_day()
  }

  expect house.agreements.size == 20 and cross_purposes(house) == 0
  expect won(house).is_empty()
}

// A late reply can meet another question, so even an honest lift has its cross purposes.
test "an honest lift wins nothing, in whatever order it delivers, and whenever it rings" {
  var crossed_weeks = 0, rings = 0
  for seed in 0..600 {
    uses_the_bell = seed >= 300
    var rng = random.new(seed), house = House.new(), owed_to = Map<Int, Lodger>()
    while not house.is_over() {
      if uses_the_bell and rng.below(3) == 0 {
        earlier = house.notes.size
        playing.play(edit house, playing.random_ring(edit rng))
        rings += house.notes.size - earlier
      }

      :deliver(id, _) = playing.random_move(house, edit rng) else {
        _ = house.next_day()
        continue
      }

      // A question goes to whoever it's for, and a note that's written back to whoever prompted it.
      note = copy house.notes[id]
      reader = if note.wording is :question(asked) { asked.meant_for } else { owed_to[id] }
      if house.deliver(id, reader) is not :fitted(_) { owed_to[house.notes.size - 1] = note.writer }
      expect won(house).is_empty()
    }

    if cross_purposes(house) > 0 { crossed_weeks += 1 }
  }

  expect crossed_weeks > 0 and rings > 300
}

test "all five can be won in one week" { expect lost_after(perfect_week).is_empty() }

test "one slip loses one wager" {
  // The Major is refused, or is given another hour.
  expect lost_after(perfect_week.replace("5 3,", "5 4,")) == [:wedding]
  expect lost_after(perfect_week.replace("24 4,", "24 5,")) == [:wedding]

  // Mr Tibb is refused, or is given another number.
  expect lost_after(perfect_week.replace("2 1, 5 3", "2 4, 5 3")) == [:rent]
  expect lost_after(perfect_week.replace("11 3,", "11 2,")) == [:rent]

  expect lost_after(perfect_week.replace("25 2,", "25 1,")) == [:cat]

  // The stocking isn't washed, or the Major kneels under the bed where the pudding is.
  expect lost_after(perfect_week.replace("14 1,", "14 5,")) == [:pudding]
  expect lost_after(perfect_week.replace(" 3 2,", " 3 5,").replace("25 2,", "25 5,")) == [:pudding]

  // Miss Finch is told "On the roof", and then "Over my dead body".
  expect lost_after("{perfect_week}, 26 2, 31 3") == [:cat, :farce]
}

test "the farce needs twelve agreements at cross purposes, and a postscript's counts" {
  moves = perfect_week.trim_suffix(", 30 3")
  eleven = house_after(moves)
  expect cross_purposes(eleven) == 11 and not Wager.farce.is_won(eleven)
  twelve = house_after("{moves}, 30 5")
  expect reply_to(twelve, :recital) == :thursday
  expect cross_purposes(twelve) == 12 and Wager.farce.is_won(twelve)
}

test "the Major can't kneel over his own dead body, so a pudding there is safe" {
  house = house_after("1 2, 6 4, 5 2, 2 1, next, 7 2, 8 4, 11 2, next, 15 4")
  expect shared_reply(house, :kneel, :cool) == :dead_body
  expect not major_kneels_at(house, :cool) and Wager.pudding.is_won(house)
}

test "'As soon as it stops wobbling' and 'When the floor is dry' are each a yes of some sort" {
  rent = house_after("1 4, 6 5, 4 2, next, 7 1, 8 2, 14 5")
  expect reply_to(rent, :in_kind) == :wobbling
  expect won(rent) == [:rent] and cross_purposes(rent) == 3

  wedding = house_after("1 2, 6 1, next, next, 13 1, 14 1, 15 2, 19 2, 18 2")
  expect reply_to(wedding, :hand) == :floor_dry and won(wedding) == [:wedding]
}

test "'Not while Mother is alive' names no time, even if both were told it" {
  house = house_after("2 5, 6 1, 5 3, 7 2, next, next, 11 5, 20 2")
  expect reply_to(house, :hand) == :yes and shared_reply(house, :call, :rent_day) == :mother
  expect won(house).is_empty() and cross_purposes(house) == 3
}

test "a refused Major can be married at the second time of asking" {
  house = house_after(second_chance)
  expect reply_to(house, :hand) == :no and reply_to(house, :appeal) == :yes
  expect won(house) == [:wedding] and cross_purposes(house) == 1
}

test "a second refusal, or a second yes that's been canceled, wins no wedding" {
  refused = house_after("2 4, 6 2, 1 5, 7 1, next, 14 4, 15 2, next, 17 5, 21 2")
  expect reply_to(refused, :appeal) == :no and shared_reply(refused, :call, :rent_day) == :thursday
  expect won(refused).is_empty()

  canceled = house_after("{second_chance}, 16 1, 5 1, 23 2")
  expect reply_to(canceled, :appeal) is none and reply_to(canceled, :hand) == :no
  expect won(canceled).is_empty()
}

expect Phrase.all.filter(names_a_time) == [:floor_dry, :eleven, :midnight, :wobbling, :thursday]

test "scheming wins each wager often, and loses it often" {
  winnings = weeks(200, :scheming).map(week => won(week.house))
  for wager in Wager.all {
    expect 40 <= winnings.count(wagers => wagers.has(wager)) <= 160
  }
}
