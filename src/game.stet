// One sitting of the game: a line comes in, and a page goes out.
import ./cast { Lodger }
import ./command { Command }
import ./house { House, Refusal, keeps_notes }
import ./kitchen
import ./mind { Mind }
import ./page { Page }
import ./thursday
import ./versions

pub type Game { house: House, pub readonly has_quit: Bool = false }

pub fn Game.new() -> Game {
  claim identical(result.house, House.new()) and not result.has_quit

  Game { house: House.new() }
}

pub fn Game.opening(self) -> Text {
  var page = Page.new()
  kitchen.show_welcome(edit page)
  kitchen.show_help(edit page)
  kitchen.show_evening(edit page, @house, postscripts: [])
  page.text()
}

// What a command does to the house. Only `send`, `ring`, `next` and `again` do anything.
spec fn after_obeying(before: House, order: Command) -> House {
  var house = before
  match order {
    :send(number, reader) => if number >= 1 {
      _ = house.deliver(number - 1, reader) catch _ { return before }
    }
    :ring(lodger) => _ = house.ring(lodger) catch _ { return before }
    :next => _ = house.next_day() catch _ { return before }
    :again => house = House.new()
    :look | :read_version(_) | :agreements | :wagers | :notes | :help | :quit => {}
  }

  house
}

// A floor's version is made from that lodger's mind, and from nothing else in the house.
spec fn with_version(before: Page, mind: Mind) -> Page {
  var page = before
  versions.show_version(edit page, mind)
  page
}

pub fn Game.respond(edit self, line: Str) -> Text {
  // No line can crash the game, however the week has gone.
  claim never panics

  // A line does just what its command says, and one that isn't understood does nothing.
  claim if command.parse(line) returns order {
    identical(@house, after_obeying(old @house, order))
      and @has_quit == (old @has_quit or order == :quit)
  } else {
    identical(self, old self)
  }

  // `read` prints that floor's version, and nothing more.
  claim if command.parse(line) returns :read_version(lodger) {
    result == with_version(Page.new(), @house.mind(lodger)).text()
  }

  var page = Page.new()
  @obey(edit page, command.parse(line)) catch e {
    page.say(match e {
      command.Mistake(mistake) => mistake.advice
      Refusal(refusal) => explain(refusal)
    })
  }

  page.text()
}

fn Game.obey(edit self, edit page: Page, order: Command) {
  claim identical(@house, after_obeying(old @house, order))
  claim @has_quit == (old @has_quit or order == :quit)
  claim if order is :read_version(lodger) {
    succeeds and page == with_version(old page, @house.mind(lodger))
  }

  // Short of starting afresh, nothing that the player does can lose, reword or take back a note.
  claim order == :again or keeps_notes((old @house).notes, @house.notes)

  match order {
    :send(number, reader) => @send(edit page, number, reader)
    :ring(lodger) => @ring(edit page, lodger)
    :look => {
      kitchen.show_floors(edit page, @house)
      kitchen.show_lift(edit page, @house)
    }
    :agreements => kitchen.show_agreements(edit page, @house)
    :wagers => kitchen.show_wagers(edit page, @house)
    :notes => kitchen.show_notes(edit page, @house)
    :read_version(lodger) => versions.show_version(edit page, @house.mind(lodger))
    :next => @next_day(edit page)
    :again => {
      @house = House.new()
      kitchen.show_evening(edit page, @house, postscripts: [])
    }
    :help => kitchen.show_help(edit page)
    :quit => {
      page.say("You hang up your apron. Somewhere above, a bell is still ringing.")
      @has_quit = true
    }
  }
}

fn Game.send(edit self, edit page: Page, number: Int, reader: Lodger) {
  id = number.checked_sub(1) else fail Refusal.no_such_note
  reaction = @house.deliver(id, reader)
  kitchen.show_delivery(edit page, @house, id, reader, reaction)
  kitchen.show_lift(edit page, @house)
}

fn Game.ring(edit self, edit page: Page, lodger: Lodger) {
  question = @house.ring(lodger)
  kitchen.show_ring(edit page, lodger, question)
  kitchen.show_lift(edit page, @house)
}

fn Game.next_day(edit self, edit page: Page) {
  postscripts = @house.next_day()
  if @house.is_over() {
    thursday.show_thursday(edit page, @house)
    kitchen.show_wagers(edit page, @house)
    thursday.show_reckoning(edit page, @house)
  } else {
    kitchen.show_evening(edit page, @house, postscripts)
  }
}

fn explain(refusal: Refusal) -> Text {
  match refusal {
    :no_such_note => "There's no note with that number. Type look to see the lift."
    :already_delivered(holder) => "{holder.title} has that note, and is keeping it."
    :week_is_over => "It's Thursday, and the lift has stopped."
    :already_rung => "Cook allows one ring an evening."
    :only_postscripts(lodger) =>
      "{lodger.title} never sends a postscript twice, and has nothing else to send."
    :nothing_to_send(lodger) => "{lodger.title} has nothing to send again."
  }
}
