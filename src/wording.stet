// Everything that a note can say, and the grammar of what could answer what.
import ./cast { Day, Lodger }

// The kind of answer that a question calls for. A notice is the words for Miss Finch's poster or
// Mrs Pruett's door, and any words at all will do for that.
pub type Form = whether | when | what_place | how_many | notice

// A postscript has no day of its own, since it waits on an answer. The rows are in the order in
// which an evening's notes are numbered.
pub table Question | asker: Lodger | day: Day?  | meant_for: Lodger | form: Form  | words: Str {
  rent_day         | :pruett       | :monday    | :tibb             | :when       | "When may I expect what I am owed?"
  hand             | :blount       | :monday    | :pruett           | :whether    | "May I have your hand?"
  gladstone        | :finch        | :monday    | :blount           | :what_place | "Where is my Gladstone?"
  eggs             | :aubin        | :monday    | :pruett           | :how_many   | "How many eggs would you advise?"
  in_kind          | :tibb         | :monday    | :pruett           | :whether    | "Would you take something in kind?"
  shillings        | :pruett       | :tuesday   | :tibb             | :how_many   | "How many shillings can you spare?"
  kneel            | :blount       | :tuesday   | :finch            | :what_place | "Where is the best place to kneel?"
  poster           | :finch        | :tuesday   | :tibb             | :notice     | "What shall I put on the poster?"
  stocking         | :aubin        | :tuesday   | :finch            | :whether    | "May I boil one of your stockings?"
  verses           | :tibb         | :tuesday   | :pruett           | :how_many   | "How many sheets would satisfy you?"
  door             | :pruett       | :wednesday | :blount           | :notice     | "What shall I paint on the door?"
  call             | :blount       | :wednesday | :pruett           | :when       | "When may I call upon you?"
  hope             | :finch        | :wednesday | :aubin            | :when       | "When ought one to give up?"
  cool             | :aubin        | :wednesday | :pruett           | :what_place | "Where can it stand undisturbed?"
  safe             | :tibb         | :wednesday | :blount           | :whether    | "Is it safe to come down?"
  doctors          | :pruett       | none       | :tibb             | :how_many   | "How many doctors are attending her?"
  money            | :pruett       | none       | :tibb             | :what_place | "Where will you leave the money?"
  children         | :blount       | none       | :pruett           | :how_many   | "How many children would you like?"
  appeal           | :blount       | none       | :pruett           | :whether    | "Would you reconsider my suit?"
  outing           | :finch        | none       | :blount           | :when       | "When could you come out with me?"
  bedroom          | :finch        | none       | :blount           | :whether    | "May I search your bedroom?"
  shells           | :aubin        | none       | :tibb             | :what_place | "Where can one hide the shells?"
  kippers          | :aubin        | none       | :pruett           | :how_many   | "How many kippers would be too many?"
  recital          | :tibb         | none       | :pruett           | :when       | "When would you like it read aloud?"
  lodging          | :tibb         | none       | :pruett           | :what_place | "Where am I to sleep?"
}

pub fn Question.is_postscript(self) -> Bool { @day is none }

pub table Phrase | words: Str {
  washed         | "Only if it is washed."
  dead_body      | "Over my dead body."
  yes            | "Yes, and the sooner the better."
  no             | "Certainly not."
  mother         | "Not while Mother is alive."
  floor_dry      | "When the floor is dry."
  eleven         | "Eleven."
  midnight       | "At midnight."
  wobbling       | "As soon as it stops wobbling."
  thursday       | "Thursday."
  cupboard       | "In the airing cupboard."
  roof           | "On the roof."
  vicarage       | "At the vicarage."
  bed            | "Under the bed."
  one            | "Just the one."
  nil            | "None whatever."
  two            | "Two, so that neither is lonely."
  bath           | "As many as will fit in the bath."
}

// "Eleven" is an hour as well as a number, and "Over my dead body" a place as well as a refusal.
// A clause such as "When the floor is dry" says whether as well as when, but a bare time doesn't.
pub table suits(phrase: Phrase, form: Form) -> Bool {
  _                                        | :notice                  => true
  :mother or :floor_dry or :wobbling       | :whether or :when        => true
  :washed or :dead_body or :yes or :no     | :whether                 => true
  :eleven or :midnight or :thursday        | :when                    => true
  :cupboard or :roof or :vicarage or :bed or :dead_body | :what_place => true
  :one or :nil or :two or :bath or :eleven | :how_many                => true
  _                                        | _                        => false
}

pub fn Phrase.is_some_yes(self) -> Bool { self is :yes | :washed | :floor_dry | :wobbling }

pub type Puzzle = pardon | meaning(Phrase) | which(Phrase, Phrase)

// All that a lodger sees of a note. It doesn't say who wrote it, or why.
pub type Wording = question(Question) | reply(Phrase) | puzzled(Puzzle)

pub fn Wording.could_answer(self, question: Question) -> Bool {
  match self {
    :reply(phrase) => suits(phrase, question.form)
    :question(_) | :puzzled(_) => question.form == :notice
  }
}

pub fn Wording.words(self) -> Text {
  match self {
    :question(question) => question.words
    :reply(phrase) => phrase.words
    :puzzled(:pardon) => "I beg your pardon?"
    :puzzled(:meaning(phrase)) => "What do you mean, {phrase.mentioned()}?"
    :puzzled(:which(first, second)) => "First {first.mentioned()}, and now {second.mentioned()}?"
  }
}

pub fn Wording.quoted(self) -> Text { "\"{@words()}\"" }

// The phrase as it's quoted in the middle of a sentence.
fn Phrase.mentioned(self) -> Text { "'{@words.trim_suffix(".")}'" }
