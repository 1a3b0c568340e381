import ./playing { house_after }

test "each evening puts five more questions in the lift, until Thursday" {
  var house = House.new()
  for expected in [5, 10, 15] {
    expect house.in_lift().size == expected
    _ = house.next_day()
  }

  expect house.is_over() and house.in_lift().size == 15
  expect house.next_day() fails :week_is_over
  expect house.deliver(0, :tibb) fails :week_is_over
}

test "a reply about the rent can answer somebody else" {
  var house = House.new()
  expect house.deliver(4, :pruett) == :replied(:in_kind, :washed)
  expect house.notes[5]
    == Note { wording: :reply(:washed), writer: :pruett, written_for: :in_kind, place: :lift }
  expect house.deliver(5, :blount) == :fitted(:hand)
  expect house.in_lift() == [0, 1, 2, 3]
  expect house.mind(:tibb).open == [:in_kind]
}

test "only a note that's in the lift can be delivered" {
  var house = House.new()
  expect house.deliver(each(-1, 5, Int.max_value()), :tibb) fails :no_such_note
  _ = house.deliver(0, :tibb)
  expect house.deliver(0, :finch) fails :already_delivered(:tibb)
}

test "each lodger lives on their own floor" {
  lodger = each(Lodger.all)
  expect House.new().mind(lodger).lodger == lodger
}

test "a postscript's answer stands when Monday's is canceled" {
  house = house_after("2 5, 6 1, next, 12 5, 13 1, 1 5, 14 1")
  expect house.mind(:pruett).open == [:shillings, :rent_day]
  expect house.agreements.map(agreement => agreement.question) == [:doctors]
}

test "an answer that comes on Wednesday brings no postscript" {
  expect house_after("next, next, 3 2, 8 3, 16 3, next").mind(:finch).open == [:hope]
}

test "a ring puts the question on a new note, and changes nothing else" {
  before = house_after("3 1")
  var house = copy before
  expect house.ring(:finch) == :gladstone
  expect house.notes == before.notes + [Note { wording: :question(:gladstone), writer: :finch }]
  expect house.minds == before.minds and house.agreements == before.agreements
}

test "a ring brings the latest open question that isn't in the lift" {
  var house = house_after("2 1, next, 8 1, next")
  expect house.mind(:blount).open == [:hand, :kneel, :call]
  expect house.ring(:blount) == :kneel

  // A question that a conflict has reopened is the latest.
  house = house_after("2 3, 6 2, next, 8 1, 1 4, 14 2")
  expect house.mind(:blount).open == [:kneel, :children, :hand]
  expect house.ring(:blount) == :hand
}

test "a question that the bell brought isn't sent again until it has left the lift" {
  var house = house_after("3 1")
  _ = house.ring(:finch)
  _ = house.next_day()
  expect house.ring(:finch) fails :nothing_to_send(:finch)
  _ = house.deliver(6, :tibb)
  expect house.ring(:finch) == :gladstone
}

test "the bell passes over a postscript, which is never sent twice" {
  var house = house_after("3 2, 6 3, next, 12 1")
  expect house.mind(:finch).open == [:poster, :outing]
  expect house.ring(:finch) fails :only_postscripts(:finch)
  _ = house.deliver(8, :pruett)
  expect house.ring(:finch) == :poster
}

test "each evening has one ring, which a refusal doesn't use up, and which doesn't keep" {
  var house = house_after("1 5, 2 1, 3 2, next")
  for lodger in [Lodger.pruett, :blount] {
    expect house.ring(:tibb) fails :nothing_to_send(:tibb)
    _ = house.ring(lodger)
    expect house.ring(each(:finch, :tibb)) fails :already_rung
    _ = house.next_day()
  }

  expect house.ring(each(:finch, :tibb)) fails :week_is_over
}
