test "there are many ways to send a note" {
  line = each("send 12 2", "12 2", "s 12 to floor 2", " SEND  12 To Major Blount ", "12 major")
  expect parse(line) == :send(12, :blount)
}

test "a lodger can be named as the game names them" {
  lodger = each(Lodger.all)
  expect parse("1 {each(lodger.title, lodger.name)}") == :send(1, lodger)
}

test "each command has its own word, and most have a short one" {
  expect parse(each("look", "l")) == :look
  expect parse(each("read 2", "r 2")) == :read_version(:blount)
  expect parse("ring 2") == :ring(:blount)
  expect parse(each("agreements", "a")) == :agreements
  expect parse(each("wagers", "w")) == :wagers
  expect parse("notes") == :notes
  expect parse(each("next", "n")) == :next
  expect parse("again") == :again
  expect parse(each("help", "?")) == :help
  expect parse(each("quit", "q")) == :quit
}

test "a floor can be named by its number" {
  number = each(1..=5)
  expect parse("7 {number}") == :send(7, Lodger.all[number - 1])
}

test "ring names a floor in any of the ways that read does" {
  floor = each("4", "floor 4", "aubin", "M. Aubin", " m  AUBIN ")
  expect parse("read {floor}") == :read_version(:aubin) and parse("Ring {floor}") == :ring(:aubin)
  expect parse(
    each("ring", "ring 0", "ring 6", "ring cook", "ring 3 4")
  ) fails Mistake.unknown_floor
}

expect parse("") == :look
expect parse("Next") == :next
expect parse("read floor 3") == :read_version(:finch)
expect parse("read") fails Mistake.unknown_floor
expect parse("next week") fails Mistake.unknown_command
expect parse("send") fails Mistake.bad_send
expect parse("3") fails Mistake.bad_send
expect parse("send cake 2") fails Mistake.bad_send
expect parse("send 99999999999999999999 2") fails Mistake.bad_send
expect parse("send 1 to") fails Mistake.unknown_floor
expect parse("send 1 0") fails Mistake.unknown_floor
expect parse("send 1 6") fails Mistake.unknown_floor
