import ./playing { house_after }

test "each evening puts five more questions in the lift, until Thursday" {
  var house = House.new()
  for expected in [5, 10, 15] {
    expect house.in_lift().size == expected
    house.next_day()
  }

  expect house.is_over() and house.in_lift().size == 15
  expect house.next_day() fails :week_is_over
  expect house.deliver(0, :tibb) fails :week_is_over
}

test "a reply about the rent can answer somebody else" {
  var house = House.new()
  expect house.deliver(4, :pruett) == :replied(:in_kind, :washed)
  expect house.notes[5]
    == Note { wording: :reply(:washed), writer: :pruett, written_for: :in_kind, place: :lift }
  expect house.deliver(5, :blount) == :fitted(:hand)
  expect house.in_lift() == [0, 1, 2, 3]
  expect house.mind(:tibb).open == [:in_kind]
}

test "only a note that's in the lift can be delivered" {
  var house = House.new()
  expect house.deliver(each(-1, 5, Int.max_value()), :tibb) fails :no_such_note
  _ = house.deliver(0, :tibb)
  expect house.deliver(0, :finch) fails :already_delivered(:tibb)
}

test "each lodger lives on their own floor" {
  lodger = each(Lodger.all)
  expect House.new().mind(lodger).lodger == lodger
}

test "a postscript's answer stands when Monday's is canceled" {
  house = house_after("2 5, 6 1, next, 12 5, 13 1, 1 5, 14 1")
  expect house.mind(:pruett).open == [:shillings, :rent_day]
  expect house.agreements.map(agreement => agreement.question) == [:doctors]
}

test "an answer that comes on Wednesday brings no postscript" {
  expect house_after("next, next, 3 2, 8 3, 16 3, next").mind(:finch).open == [:hope]
}
