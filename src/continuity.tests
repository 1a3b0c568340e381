// Reads Thursday's scenes side by side, to see that they agree with each other and with the week's
// deeds. This goes by telltale words, so a new place has to be added here.
import ./cast { Lodger }
import ./deeds
import ./house { House }
import ./page { Page }
import ./playing { mixed_weeks }
import ./prose { postscript_answers, replies_to, unwrapped, words_of }
import ./sequels
import ./thursday
import ./wording { Question }

// `present` is the lodgers who take part, in the order that they appear.
data Scene { text: Text, present: List<Lodger> }

// Only its writer takes part in a sequel.
fn every_sequel() -> List<Scene> {
  postscript_answers().map(((question, answer)) => {
    Scene { text: sequels.sequel(question, answer), present: [question.asker] }
  })
}

// The week's scenes as they're printed, up to dinner, which comes after the day. Every sequel is
// put with them, since any may be printed beside any other scene, though some seldom are.
fn scenes(house: House) -> List<Scene> {
  var page = Page.new()
  thursday.show_thursday(edit page, house)
  paragraphs = page.text().split_text("\n\n").map(paragraph => unwrapped(paragraph))
  all_sequels = every_sequel()
  others = paragraphs[1..paragraphs.size - 1]
    .filter(text => all_sequels.all(sequel => sequel.text != text))
    .map(text => Scene { text, present: named_in(text) })
  others + all_sequels
}

// The text without the clauses that only look ahead to the night, or think of somebody.
fn action(text: Str) -> Text {
  text.split(',')
    .filter(clause => terms_in(clause, ["is to sleep", "marvelling"]).is_empty())
    .join(",")
}

// This leaves out anyone who is only named as the owner of something, since "Major's" is read as
// "majors", which is nobody's name.
fn named_in(text: Str) -> List<Lodger> {
  names = ["pruett", "major", "finch", "aubin", "tibb"]
  words_of(action(text).replace("'s", "s"))
    .filter_map(word => Lodger.all.first_where(lodger => names[Int(lodger)] == word))
}

// These are spelled as `words_of` gives them.
const places: List<Text> = [
  "room", "bedroom", "bed", "kitchen", "cellar", "hall", "landing", "stairs", "the door",
  "mrs pruett s door", "cupboard", "cistern", "roof", "garden", "gate", "square", "canal",
  "vicarage", "on top of", "in something warm",
]

const staying_words: List<Text> = [
  "keeps", "stays", "remains", "spends", "until", "never", "all day",
]

// Which of these terms the text has, as whole words.
fn terms_in(text: Str, terms: [Text]) -> List<Text> {
  spaced = " {words_of(text).join(" ")} "
  terms.filter(term => spaced.contains(" {term} "))
}

fn places_in(text: Str) -> List<Text> { terms_in(action(text), places) }

// Where the scene's first lodger is said to stay, if anywhere.
fn place_kept(scene: Scene) -> Text? {
  for sentence in scene.text.split('.') {
    if terms_in(sentence, staying_words).is_empty() { continue }
    if places_in(sentence).first() is some(place) { return place }
  }

  none
}

test "no scene keeps a lodger in one place when another puts them somewhere else" {
  var kept = Set<(Lodger, Text)>()
  for week in mixed_weeks(1000) {
    thursday_scenes = scenes(week.house)
    for scene in thursday_scenes {
      place = place_kept(scene) else continue
      lodger = scene.present[0]
      kept.add((lodger, place))
      elsewhere = thursday_scenes.filter(other => {
        other.present.has(lodger) and places_in(other.text).any(each => each != place)
      })

      expect elsewhere.map(other => "{scene.text} Yet: {other.text}") == []
    }
  }

  // The reading has to notice the lodger who really is kept in one place.
  expect kept.has((Lodger.tibb, "cistern"))
}

// The words that directly follow any of these openings.
fn words_after(text: Str, openings: [Str]) -> List<Text> {
  words_of(text).filter(word => {
    not terms_in(text, openings.map(opening => "{opening} {word}")).is_empty()
  })
}

test "Thursday doesn't say that there's none of something that a lodger has seen to" {
  var told = Set<Text>(), lacking = Set<Text>()
  for week in mixed_weeks(1000) { told.extend(scenes(week.house).map(scene => scene.text)) }

  for text in told {
    lacking.extend(words_after(text, ["has no", "have no", "is no", "are no", "and no"]))
  }

  // A deed isn't undone when its answer is canceled, so any of them may have been done.
  var forgotten = List<Text>()
  for question in Question.all.filter(question => question.form != :notice) {
    for phrase in replies_to(question) {
      deed = deeds.deed(question, :reply(phrase))
      if words_after(deed, ["a", "an", "some"]).any(thing => lacking.has(thing)) {
        forgotten.push(deed)
      }
    }
  }

  expect forgotten == []

  // The reading has to notice what really is lacking.
  expect lacking.has("cat") and lacking.has("money")
}
