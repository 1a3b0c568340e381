// Cook judges by the terms that she prints. These tests read her terms off the screen as a player
// would, judge the week by those words alone, and compare that with her ticks.
import ./agreed { is_same, is_yes, told }
import ./cast { Lodger }
import ./house { House }
import ./kitchen
import ./page { Page }
import ./playing { house_after, mixed_weeks, second_chance }
import ./prose { unwrapped, words_of }
import ./wording { Question }

fn has_word(house: House, question: Question, word: Str) -> Bool {
  words_of(told(house, question)).has(word)
}

// Whether a demand is met, going by what its words say. If Cook's words change, say here what the
// new ones mean, without looking at how she judges.
fn is_met(demand: Str, house: House) -> Bool {
  match demand {
    "He needs a yes of some sort" => is_yes(told(house, :hand)) or is_yes(told(house, :appeal))
    "must call at the very time when Mrs Pruett expects her rent" =>
      is_same(house, :call, :rent_day) and not told(house, :call).starts_with("Not while")
    "Miss Finch must look wherever M. Aubin leaves his kipper pudding" =>
      is_same(house, :gladstone, :cool)
    "Mr Tibb needs a yes of some sort to paying in kind" => is_yes(told(house, :in_kind))
    "must write as many sheets as Mrs Pruett expects shillings" =>
      is_same(house, :verses, :shillings)
    "the Major mustn't kneel in it" =>
      not is_same(house, :kneel, :cool) or told(house, :kneel).contains("my dead body")
    "let nobody find out" => not Lodger.all.any(lodger => house.mind(lodger).knows_of_mix_up())
    else => is_counted_demand_met(demand, house)
  }
}

const crossed =
  "agreements at cross purposes, each on a note that wasn't written in answer to that question"

// These demands have a number in them, which is read from the terms.
fn is_counted_demand_met(demand: Str, house: House) -> Bool {
  match demand.words().list() {
    ["It", "needs", number, "eggs", "and", "a", state, "stocking"] =>
      has_word(house, :eggs, number) and has_word(house, :stocking, state)
    ["Have", digits, ..]
      if digits.to_int() is some(needed) and demand == "Have {digits} {crossed}" =>
        house.agreements.count(each => each.note.written_for != each.question) >= needed
    else => panic("this test doesn't know what Cook means by \"{demand}\"")
  }
}

// The headings say who "he" and "it" are, and demand nothing. The fifth wager has none.
const headings: List<Text> = [
  "Marry off the Major. ",
  "Find the cat. ",
  "Settle the rent. ",
  "Perfect the pudding. ",
  "",
]

data PrintedWager { is_ticked: Bool, demands: List<Text> }

fn printed_wagers(house: House) -> List<PrintedWager> {
  var page = Page.new()
  kitchen.show_wagers(edit page, house)
  listing = unwrapped(page.text().cut_text("Agreements at cross purposes:").0)
  items = listing.split('[').list()[1..].map(item => "{item.trim_end()}")
  expect items.size == headings.size

  List.filled_by(items.size, at => {
    terms = items[at][3..].strip_prefix(headings[at]) else panic("a heading has changed")
    demands = terms.trim_suffix(".").split_text(", and ").map(demand => "{demand}")
    PrintedWager { is_ticked: items[at].starts_with("x]"), demands }
  })
}

test "Cook ticks a wager just when all that its printed terms demand is met" {
  // Generated weeks seldom have both Mrs Pruett and an accepted Major waiting on Mother, or a
  // wedding at the second time of asking, so those two are written out.
  var houses = mixed_weeks(400).map(week => week.house)
  houses.push(house_after("2 5, 6 1, 5 3, 7 2, next, next, 11 5, 20 2"))
  houses.push(house_after(second_chance))

  var deciding = Set<Text>()
  for house in houses {
    for wager in printed_wagers(house) {
      unmet = wager.demands.filter(demand => not is_met(demand, house))
      if wager.is_ticked { expect unmet == [] } else { expect unmet != [] }
      if unmet is [demand] { deciding.add(demand) }
    }
  }

  // Each demand has to be all that loses its wager in some week, or Cook might be ignoring it.
  expect printed_wagers(House.new()).all(wager => wager.demands.all(demand => deciding.has(demand)))
}
