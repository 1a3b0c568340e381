// How a postscript's writer acts on its answer on Thursday. A sequel may be printed beside any of
// the other scenes, and after its writer has changed their mind about Monday. So none says how a
// wager turns out, what was agreed on Monday, or where Mr Tibb is, since he may be kept in one
// place all day.
import ./wording { Phrase, Question }

pub table sequel(postscript: Question, answer: Phrase) -> Text {
  :doctors  | :one       =>
    "Mrs Pruett sends a case of port to the one doctor who is attending Mr Tibb's mother, and "
      + "hopes that it will make his hand shake."
  :doctors  | :nil       =>
    "As Mr Tibb's mother had no doctor whatever until this week, Mrs Pruett gives her another "
      + "twenty years, and puts the black hat back in its box."
  :doctors  | :two       =>
    "Mrs Pruett rings up each of the two doctors who are attending Mr Tibb's mother, to say "
      + "what the other has called him."
  :doctors  | :bath      =>
    "Mrs Pruett works out how many doctors go to a bath, and sends Mr Tibb's mother a wreath to "
      + "be going on with."
  :doctors  | :eleven    =>
    "Mrs Pruett multiplies eleven doctors by a guinea, and has to be given a chair."

  :money    | :dead_body =>
    "Mrs Pruett, who expects money over Mr Tibb's dead body, insures his life and loosens a "
      + "stair rod."
  :money    | :cupboard  =>
    "Before breakfast, Mrs Pruett puts a saucer in the airing cupboard for the money. On second "
      + "thoughts, she makes it a tureen."
  :money    | :roof      =>
    "Before breakfast, Mrs Pruett stands a bucket under the drainpipe, in case the money should "
      + "roll off the roof."
  :money    | :vicarage  =>
    "Before breakfast, Mrs Pruett calls at the vicarage for the money, and is with difficulty "
      + "parted from the poor box."
  :money    | :bed       =>
    "Before breakfast, Mrs Pruett feels under her bed for the money with a broom. She gets a "
      + "collar stud and a humbug, and enters them as interest."

  :children | :one       =>
    "The Major, who plans for every contingency, orders one very small pair of spurs."
  :children | :nil       =>
    "As there are to be no children whatever, the Major gets out the lead soldiers that he has "
      + "been saving, and plays with them himself."
  :children | :two       =>
    "The Major settles on names for two children, should they ever be called up. They are Left "
      + "and Right."
  :children | :bath      =>
    "The Major wires the War Office to ask whether a bathful of children, should one be raised, "
      + "would come under the Army or the Navy."
  :children | :eleven    =>
    "The Major wires Lord's for a provisional fixture, his own eleven against the Gentlemen, in "
      + "twenty years' time."

  :appeal   | :washed    =>
    "The Major wears the suit that has won him a second hearing. It has been washed so "
      + "thoroughly that the sleeves end at the elbow."
  :appeal   | :dead_body =>
    "The Major, whose suit will be reconsidered only over Mrs Pruett's dead body, sews a black "
      + "band on its sleeve, so as to be ready."
  :appeal   | :yes       =>
    "The Major, who has had a yes at the second time of asking, loses no time in adding the "
      + "date to his battle honours."
  :appeal   | :no        =>
    "The Major, whose suit will certainly not be reconsidered, strikes the flag on his "
      + "washstand. He allows himself to keep his sword."
  :appeal   | :mother    =>
    "The Major, whose suit must wait on Mrs Pruett's mother, enters the old lady for a "
      + "steeplechase."
  :appeal   | :floor_dry =>
    "The Major, whose suit succeeds when the floor is dry, has soled his boots with blotting paper."
  :appeal   | :wobbling  =>
    "The Major, whose suit succeeds as soon as it stops wobbling, wedges a folded dispatch "
      + "under every leg within reach."

  :outing   | :floor_dry =>
    "When the floor is dry, Miss Finch steps out to the gate to meet the Major. She sees "
      + "nobody, and admires his camouflage."
  :outing   | :eleven    =>
    "At eleven Miss Finch sets off round the square, supposing that the Major is scouting ahead. "
      + "She eats his sandwiches, to keep them from spoiling."
  :outing   | :midnight  =>
    "At midnight Miss Finch slips out to meet the Major. She takes a pillar box by the arm, and "
      + "has never known him listen so well."
  :outing   | :wobbling  =>
    "Miss Finch parks a bath chair in the hall, for when the Major stops wobbling and can come "
      + "out. She thinks it kinder not to hurry him."
  :outing   | :thursday  =>
    "As the Major may come out with her at any moment of Thursday, Miss Finch does everything "
      + "in her galoshes."
  :outing   | :mother    =>
    "As the Major can't come out while his mother is alive, Miss Finch takes his umbrella round "
      + "the square instead. She thinks that it does them both good."

  :bedroom  | :washed    =>
    "First thing, Miss Finch sees to it that the Major's bedroom is washed, and so fit to be "
      + "searched. She does it from the landing, with a stirrup pump."
  :bedroom  | :dead_body =>
    "Miss Finch, who may search the Major's bedroom only over his dead body, holds a little "
      + "mirror to the keyhole. The result is inconclusive."
  :bedroom  | :yes       =>
    "Having had a yes, Miss Finch searches the Major's bedroom first thing. She keeps her eyes "
      + "shut, for propriety, and can't say what was in it."
  :bedroom  | :no        =>
    "Miss Finch, who may certainly not search the Major's bedroom, starts the day by lowering a "
      + "woollen mouse past its window."
  :bedroom  | :mother    =>
    "Miss Finch leaves the Major's bedroom unsearched, for his mother's sake. She tiptoes up to "
      + "it with a cup of beef tea, and leaves that too."
  :bedroom  | :floor_dry =>
    "First thing, Miss Finch works a pair of bellows under the Major's door, so that his floor "
      + "will be dry enough to search."
  :bedroom  | :wobbling  =>
    "First thing, Miss Finch tries a spirit level on the Major's bedroom door. It hasn't quite "
      + "stopped wobbling, so she puts off the search."

  :shells   | :dead_body =>
    "M. Aubin leaves his eggshells with the undertaker, to be scattered over Mr Tibb's dead "
      + "body when convenient."
  :shells   | :cupboard  =>
    "M. Aubin hides his eggshells in the airing cupboard, inside the bolsters. The house will "
      + "sleep crisply for a month."
  :shells   | :roof      =>
    "M. Aubin hides his eggshells on the roof. An ornithologist sees them from a bus, and "
      + "writes to The Times."
  :shells   | :vicarage  =>
    "M. Aubin posts his eggshells through the door of the vicarage, one at a time. The vicar "
      + "gets a sermon out of it."
  :shells   | :bed       =>
    "M. Aubin hides his eggshells under the bed. He has often been told that the English like "
      + "to walk on them."

  :kippers  | :one       =>
    "Since one kipper would be too many, M. Aubin has left the tail off his. He has it framed."
  :kippers  | :nil       =>
    "Since no number whatever would be too many, M. Aubin signs for the whole of next year's "
      + "kippers. Yarmouth puts out flags."
  :kippers  | :two       =>
    "Since two kippers would be too many, M. Aubin has made do with one. He settles a small "
      + "pension on the widow."
  :kippers  | :bath      =>
    "Since a bathful of kippers would be too many, M. Aubin has stopped at a basinful. He "
      + "expects to be called an ascetic."
  :kippers  | :eleven    =>
    "Since eleven kippers would be too many, M. Aubin takes the eleventh down to the canal, and "
      + "sets it free."

  :recital  | :floor_dry =>
    "When the floor is dry, Mr Tibb recites his opening lines down the nearest pipe, for Mrs "
      + "Pruett. A plumber is sent for."
  :recital  | :eleven    =>
    "At eleven Mr Tibb recites a line from memory, in a voice meant to carry to Mrs Pruett. He "
      + "takes the striking of the clock for applause."
  :recital  | :midnight  =>
    "At midnight Mr Tibb recites from memory, in a voice meant to carry to Mrs Pruett. A boot "
      + "is thrown from next door, and he counts it as his first review."
  :recital  | :wobbling  =>
    "Mr Tibb tries his first line at intervals, to see whether his voice has stopped wobbling. "
      + "It hasn't, and Mrs Pruett is spared."
  :recital  | :thursday  =>
    "As it's wanted on Thursday, Mr Tibb recites on and off all day, wherever he happens to be, "
      + "so as to be sure of covering it."
  :recital  | :mother    =>
    "As it can't be read aloud while Mrs Pruett's mother is alive, Mr Tibb runs through it with "
      + "his eyebrows. He feels that it gains."

  :lodging  | :dead_body =>
    "Mr Tibb, who is to sleep over Mrs Pruett's dead body, alters his visiting cards to give "
      + "the cemetery as his address."
  :lodging  | :cupboard  =>
    "Mr Tibb, who is to sleep in the airing cupboard, inks a laundry mark on his neck, so as to "
      + "be sure of coming back."
  :lodging  | :roof      =>
    "Mr Tibb, who is to sleep on the roof, knots a length of clothes line to his nightshirt. He "
      + "is a restless sleeper, and it's five floors."
  :lodging  | :vicarage  =>
    "Mr Tibb, who is to sleep at the vicarage, labels his pillow FOUNDLING, and has it sent on "
      + "ahead."
  :lodging  | :bed       =>
    "Mr Tibb, who is to sleep under the bed, drafts an advertisement for the top. He will want "
      + "a month in advance."

  _         | _          => panic("no sequel has been written for this answer")
}
