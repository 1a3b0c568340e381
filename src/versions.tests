import random
import ./house { House }
import ./playing

fn version(house: House, lodger: Lodger) -> Text {
  var page = Page.new()
  show_version(edit page, house.mind(lodger))
  page.text()
}

test "a delivery changes the version of its own floor, and of no other" {
  for seed in 0..20 {
    var rng = random.new(seed), house = House.new()
    while not house.is_over() {
      :deliver(id, reader) = playing.random_move(house, edit rng) else {
        house.next_day()
        continue
      }

      before = copy house
      _ = house.deliver(id, reader)
      expect Lodger.all.filter(lodger => version(house, lodger) != version(before, lodger))
        == [reader]
    }
  }
}
