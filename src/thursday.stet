// The last day, on which everybody acts on their agreements at once. Nobody receives a note, so
// nobody may learn of a mix-up in these scenes. A question with no agreement may have had two
// answers, so the scenes say what a lodger doesn't know, and not what they weren't told.
import ./house { House }
import ./page { Page }
import ./sequels
import ./wagers { Wager, is_encouraged, major_kneels_at, names_a_time, reply_to, shared_reply }
import ./wording { Phrase, Question }

pub fn show_thursday(edit page: Page, house: House) {
  page.say("THURSDAY. The lift is stopped for oiling, and everything comes due.")
  for scene in [cat(house), pudding(house), rent(house), wedding(house), notices(house)] {
    if not scene.is_empty() { page.say(scene) }
  }

  for question in Question.all {
    if question.is_postscript() and reply_to(house, question) is some(answer) {
      page.say(sequels.sequel(question, answer))
    }
  }

  page.say(dinner(house))
}

fn cat(house: House) -> Text {
  searched = reply_to(house, :gladstone)
    else return "Miss Finch, who doesn't know where to look, looks in the teapot. Gladstone watches "
      + "her from the top of the wardrobe, and sees no reason to intervene."

  found = if Wager.cat.is_won(house) {
    "A kipper pudding has been there for hours, and Gladstone has come to sit with it. She "
      + "carries him off in triumph, marvelling at how well informed the Major is."
  } else if major_kneels_at(house, :gladstone) {
    "She feels whiskers in the dark, and cries, \"Come to Mother, you bad, beautiful boy!\" The "
      + "Major, who was practising kneeling, gives only his name and rank."
  } else if reply_to(house, :cool) is some(elsewhere) {
    "She has just missed him, she is sure. He is {spot(elsewhere)}, gazing at a kipper pudding."
  } else {
    "There is no cat, and no smell of anything that would bring one."
  }

  "Miss Finch is {spot(searched)}, calling softly. {found}"
}

fn pudding(house: House) -> Text {
  if major_kneels_at(house, :cool) {
    return "The Major, rehearsing, goes down on one knee in something warm. The Pudding Society "
      + "examines the knee, and finds it promising, but can't award a medal to trousers."
  }

  verdict = if Wager.pudding.is_won(house) {
    "It is light, it is golden, and it has a very shapely ankle. He is given the gold medal, and "
      + "declares that he owes it all to the clear advice of his neighbours."
  } else if reply_to(house, :eggs) == :eleven {
    "The texture is sublime, but the judges can't get past what it was boiled in, or wasn't. It "
      + "is Highly Commended, from a distance."
  } else if reply_to(house, :eggs) == :bath {
    "They go to it, as it can't be moved. One of them is later rescued with the oar."
  } else {
    "It is short of eggs. The chairman's spoon rebounds, and the Admiralty asks for the recipe."
  }

  "M. Aubin offers his pudding to the judges of the Pudding Society. {verdict}"
}

fn rent(house: House) -> Text {
  if not is_encouraged(house, :in_kind) {
    return "Mr Tibb, who has no money and no leave to pay in anything else, spends rent day "
      + "behind the cistern. Mrs Pruett adds the cistern to his bill."
  }

  sheets = reply_to(house, :verses)
    else return "Mr Tibb would pay in verse, but doesn't know when to stop. He is still "
      + "writing when Mrs Pruett takes away the table."

  outcome = if Wager.rent.is_won(house) {
    "It is just what she was promised. She signs his receipt, and locks the parcel unopened in "
      + "the cash box, where it will be the only poetry ever to hold its value."
  } else {
    "It isn't the sum that she had in mind, and she has always known that poets can't count. She "
      + "tells him to take it away and add it up again."
  }

  "Mr Tibb hands Mrs Pruett a parcel. \"How many?\" she says, thinking of shillings. "
    + "\"{sheets.words.trim_suffix(".")},\" says he, thinking of sheets. {outcome}"
}

fn wedding(house: House) -> Text {
  if not wagers.is_major_accepted(house) {
    return "The Major, who has no yes to rely on, passes Mrs Pruett on the stairs and remarks "
      + "that it looks like rain. It is the finest speech of his life, and she fetches in the mats."
  }

  time = reply_to(house, :call)
    else return "The Major has been accepted, but doesn't know when to call. He has the "
      + "carnations stand by until they drop."

  if not names_a_time(time) {
    return "The Major has been accepted, but mayn't call while Mother is alive. He counts the "
      + "biscuit, reads the obituaries twice, and prays for snow."
  }

  if not Wager.wedding.is_won(house) {
    return "{hour(time)}, the Major knocks at Mrs Pruett's door. She isn't expecting anybody, and "
      + "calls out that she doesn't want any. He respects her for it."
  }

  "{hour(time)}, Mrs Pruett is listening for the rent, and there comes a knock. \"You know what "
    + "I've come about,\" says a voice. \"I should think I do,\" she says through the door, \"and "
    + "I've waited long enough. I'll have the lot, now, and regularly from here on.\" The Major "
    + "has the banns read that Sunday. Mrs Pruett, who has never gone back on terms, supposes that "
    + "it's one way of keeping a lodger."
}

fn notices(house: House) -> Text {
  var scenes = List<Text>()
  if house.mind(:finch).answer_to(:poster) is some(words) {
    scenes.push(
      "The cat on the poster who says {words.quoted()} is elected to the borough council."
    )
  }

  if house.mind(:pruett).answer_to(:door) is some(words) {
    scenes.push(
      "The postman reads {words.quoted()} on the front door, and goes home to think "
        + "about his life."
    )
  }

  scenes.join(" ")
}

fn dinner(house: House) -> Text {
  knowing = wagers.in_the_know(house).map(lodger => lodger.title)
  if not knowing.is_empty() {
    return "At dinner, the hatch gets a long, hard look from {knowing.join(" and ")}. One doesn't "
      + "discuss one's letters at table, so it goes no further."
  }

  if house.agreements.is_empty() {
    return "At dinner, everybody feels that they've been snubbed."
  }

  "At dinner, everybody is privately pleased at how well they've been understood."
}

table spot(place: Phrase) -> Str {
  :cupboard  => "in the airing cupboard"
  :roof      => "on the roof"
  :vicarage  => "at the vicarage"
  :bed       => "under M. Aubin's bed"
  :dead_body => "on top of the sleeping Major"
  _          => panic("this reply isn't a place")
}

table hour(time: Phrase) -> Str {
  :floor_dry => "The moment the floor is dry"
  :eleven    => "On the stroke of eleven"
  :midnight  => "On the stroke of midnight"
  :wobbling  => "The moment it stops wobbling"
  :thursday  => "At the very height of Thursday"
  _          => panic("this reply isn't a time")
}

pub fn show_reckoning(edit page: Page, house: House) {
  won = Wager.all.count(wager => wager.is_won(house))
  page.say("You have won {won} of Cook's {Wager.all.size} wagers. {cooks_opinion(won)}")
  page.say("You can still read each floor's version, as in read 2. Or type again, or quit.")
}

table cooks_opinion(won: Int) -> Str {
  0     => "She says that you'd do well in the Post Office."
  1..=2 => "She says that it's a start, and lets you scrape the bowl."
  3..=4 => "She pays up, and takes to delivering her own letters."
  else  => "She pays in silence, and writes to recommend you to the Foreign Office."
}
