// Reads a line that the player typed.
import ./cast { Lodger }

pub type Command =
  | send(number: Int, reader: Lodger)
  | ring(Lodger)
  | look
  | read_version(Lodger)
  | agreements
  | wagers
  | notes
  | next
  | again
  | help
  | quit

pub table Mistake | advice: Str {
  unknown_command | "The kitchen can't make that out. Type help for what you can do."
  unknown_floor   | "Name a floor from 1 to 5, or a lodger, such as Finch."
  bad_send        | "Say which note and which floor, as in: send 2 to 1"
}

// A blank line is a `look`.
pub fn parse(line: Str) -> Command {
  lowered = line.lower_ascii()
  words = lowered.words().list()
  match words {
    [] | ["look" | "l"] => :look
    ["agreements" | "a"] => :agreements
    ["wagers" | "w"] => :wagers
    ["notes"] => :notes
    ["next" | "n"] => :next
    ["again"] => :again
    ["help" | "?"] => :help
    ["quit" | "q"] => :quit
    ["read" | "r", ..] => :read_version(parse_floor(words[1..]))
    ["ring", ..] => :ring(parse_floor(words[1..]))
    ["send" | "s", ..] => parse_send(words[1..])
    [first, ..] if first.to_int() is not none => parse_send(words)
    else => fail Mistake.unknown_command
  }
}

fn parse_send(words: [Str]) -> Command {
  [digits, _, ..] = words else fail Mistake.bad_send
  number = digits.to_int() else fail Mistake.bad_send
  :send(number, parse_floor(if words[1] == "to" { words[2..] } else { words[1..] }))
}

// Accepts "2", "floor 2", "blount", "major" and "major blount".
fn parse_floor(words: [Str]) -> Lodger {
  name = words.join(" ").replace(".", "")
  Lodger.all.first_where(lodger => {
    title = lodger.title.lower_ascii().replace(".", "")
    name == title
      or title.words().has(name)
      or name == "{lodger.floor()}"
      or name == "floor {lodger.floor()}"
  }) else fail Mistake.unknown_floor
}
