// What each lodger takes another's question to mean. Each reading has to lead sensibly to that
// lodger's usual reply, and mustn't mention any other note.
import ./cast { Lodger }
import ./wording { Question }

const own_question = "That is just what I have been wondering myself."

pub fn reading(question: Question, reader: Lodger) -> Text {
  if reader == question.asker { own_question } else { neighbours_reading(question, reader) }
}

table neighbours_reading(question: Question, reader: Lodger) -> Text {
  :rent_day  | :blount => "My tailor has traced me. I shall name an hour, and be out."
  :rent_day  | :finch  =>
    "The cat's-meat man, poor soul. I am generally up and about with the lantern."
  :rent_day  | :aubin  =>
    "Somebody remembers that I promised them a jelly. A jelly cannot be hurried."
  :rent_day  | :tibb   =>
    "The rent. I have always found that one day of the week sounds most like money."

  :hand      | :pruett => "The Major wants to hold my hand. I have seen him clean his pipe with his."
  :hand      | :finch  => "Mr Tibb must have taken up palmistry. He may be able to see a cat in it."
  :hand      | :aubin  => "Madame has noticed my hand of pork. It is spoken for."
  :hand      | :tibb   => "A proposal, and it can only be Miss Finch. Luckily I have a prior obstacle."

  :gladstone | :pruett => "The Major has mislaid his bag again. I put it where I put everything."
  :gladstone | :blount => "That cat. Last saw the brute on the high ground, where I'd be myself."
  :gladstone | :aubin  =>
    "A gladstone is an English bun, I suppose. If it is dough, it will be somewhere warm."
  :gladstone | :tibb   =>
    "I borrowed somebody's Life of Gladstone in March. It is holding up the mattress."

  :eggs      | :pruett => "M. Aubin is at my eggs again. They are counted."
  :eggs      | :blount => "Mr Tibb is going to a political meeting. A gentleman heckles unarmed."
  :eggs      | :finch  => "Somebody is thinking of hatching chicks. It is so sad to be an only egg."
  :eggs      | :tibb   =>
    "Mrs Pruett is asking about my breakfast at last. I have not eaten since Saturday."

  :in_kind   | :pruett =>
    "Mr Tibb means to pay me in something other than money. I know what his things are like."
  :in_kind   | :blount => "A bribe. It'll be about the whist committee. I was never bought at Poona."
  :in_kind   | :finch  => "Something kind! It will be the vicar, with a basket."
  :in_kind   | :aubin  =>
    "I am offered English food in return for mine. One must be firm at the start."

  :shillings | :blount =>
    "The lifeboats again. I am a soldier. If people will go to sea, that's their affair."
  :shillings | :finch  => "A collection, for orphans I expect. I never like to part a pair."
  :shillings | :aubin  => "An investor! He wishes to know what I am putting into the pudding myself."
  :shillings | :tibb   => "Mrs Pruett wants a figure. A poet deals in images."

  :kneel     | :pruett => "The new girl is going to scrub something. She can start where it's worst."
  :kneel     | :finch  =>
    "Somebody in this house has found religion. They have such good hassocks there."
  :kneel     | :aubin  => "Someone has my rheumatism. For the knees, warmth is everything."
  :kneel     | :tibb   =>
    "A fellow creature hiding from Mrs Pruett. I give him the benefit of my experience."

  :poster    | :pruett => "Somebody wants to stick a poster on my wallpaper."
  :poster    | :blount => "Recruiting, I take it. I give them the motto of my old regiment."
  :poster    | :aubin  => "The printer, about my poster. He has only to put the price, in pence."
  :poster    | :tibb   => "My recital! The public needs only the day. They will know who."

  :stocking  | :pruett =>
    "M. Aubin needs a pudding cloth. I won't have it said that my hosiery lets the house down."
  :stocking  | :blount => "The laundry. They shrank my others, and these saw action."
  :stocking  | :finch  =>
    "I have read that it draws a cat from miles around. How thoughtful people are."
  :stocking  | :tibb   => "She knitted them, and she counts them at Christmas."

  :verses    | :pruett =>
    "Somebody is asking about sheets. I turn mine sides to middle, and so can they."
  :verses    | :blount => "Mrs Pruett, about my bedding. I slept nine years on a gun carriage."
  :verses    | :finch  =>
    "It is about the linen. A top sheet and a bottom sheet are company for each other."
  :verses    | :aubin  => "At last, a serious question about puff pastry."

  :door      | :blount =>
    "Mrs Pruett wants something to discourage hawkers. I give her what I'd say myself."
  :door      | :finch  =>
    "The vicar needs a sign for when he isn't at the church. People do wonder where he is."
  :door      | :aubin  => "The painter has forgotten the number of the house. These English workmen."
  :door      | :tibb   => "My own door, I presume, for the information of creditors."

  :call      | :pruett => "The Major wants to come down here in those boots, and I've only just mopped."
  :call      | :finch  => "The medium has written at last. They do their best work late."
  :call      | :aubin  =>
    "A gentleman from the newspapers wishes to see the pudding. It is not fit to be seen."
  :call      | :tibb   => "The bailiff, and very civil. I tell him what I tell everyone."

  :hope      | :pruett => "It's the new girl, flagging already. There is only one time to stop."
  :hope      | :blount => "Somebody's asking about the whisky. I have a rule."
  :hope      | :aubin  => "A beginner, beating egg whites. Courage, my child."
  :hope      | :tibb   => "A brother poet in despair. I generally give up towards the end of the week."

  :cool      | :pruett => "M. Aubin has made something. I'll have it behind a door, whatever it is."
  :cool      | :blount => "Some fellow's got a telescope. Or a howitzer. Same answer."
  :cool      | :finch  => "It will be the harmonium. I know a house where nobody ever touches anything."
  :cool      | :tibb   =>
    "Somebody has a bill that they don't wish to look at. Mine have lain there for years."

  :safe      | :pruett =>
    "Somebody's up a ladder over my landing. They'll not set foot on it in that state."
  :safe      | :blount => "The enemy, testing our defences. I hold the second floor."
  :safe      | :finch  => "Somebody is stuck up a tree, and may have seen Gladstone!"
  :safe      | :aubin  =>
    "My souffle is at a delicate stage, and one footstep on the stairs would be murder."

  :doctors   | :blount =>
    "Somebody's asking after my old mare. Never had a day's illness, and bit the last one."
  :doctors   | :finch  =>
    "It must be the vicar's wife. I do hope that hers has a colleague to talk to on the stairs."
  :doctors   | :aubin  =>
    "They have heard about the duchess and my mussels. It is a very distinguished case."
  :doctors   | :tibb   =>
    "Somebody is asking after Mother. She is taking the waters, and they go in with her."

  :money     | :blount => "Blackmail. Very well. The blighter can climb for it."
  :money     | :finch  =>
    "Somebody is asking about my will. It all goes to Gladstone, in trust with the clergy."
  :money     | :aubin  =>
    "The fishmonger wishes to be paid. Money is like dough, and I leave it where it may rise."
  :money     | :tibb   =>
    "Mrs Pruett supposes that there is money. If there were, it would roll where my studs do."

  :children  | :pruett => "The orphanage is placing boot boys again. I know what they eat."
  :children  | :finch  => "It will be about the Sunday school treat. I can take one by each hand."
  :children  | :aubin  =>
    "The school offers me assistants, to bone the kippers. I need a team, as for the cricket."
  :children  | :tibb   =>
    "The parish is giving them away. I could teach them to admire me, in batches."

  :appeal    | :pruett =>
    "Somebody wants me to take another look at his suit. I can smell it from here."
  :appeal    | :finch  => "A gentleman wishes his suit looked over. I do so like to be asked to darn."
  :appeal    | :aubin  =>
    "The grocer, who is suing me, hopes that I will settle. I stand by what I called his butter."
  :appeal    | :tibb   => "My tailor has altered it again. But she chose the cloth, and she visits."

  :outing    | :pruett =>
    "My sister wants taking to the pictures, and I've mopped myself into a corner."
  :outing    | :blount =>
    "Somebody is calling me out. Pistols, I take it. Never fight until breakfast has settled."
  :outing    | :aubin  =>
    "An admirer. But I have just turned out a blancmange, and one does not leave the bedside."
  :outing    | :tibb   =>
    "A brother poet proposes a strike. I may as well down my pen when the rent is due."

  :bedroom   | :pruett =>
    "The sanitary inspector. He'll not see that room until it's been gone over with soda."
  :bedroom   | :blount => "The enemy is after my maps. They'll have to come through me."
  :bedroom   | :aubin  => "A spy from the Savoy, who knows that I sleep on my recipes."
  :bedroom   | :tibb   =>
    "My biographer, already! But there are diaries in there that would break her heart."

  :shells    | :pruett => "The Major has brought ammunition into my house. It had better be kept dry."
  :shells    | :blount =>
    "A gunner, at last. Shells go with the gun, and the gun goes on the high ground."
  :shells    | :finch  =>
    "Somebody has been to the seaside on a Sunday, and is sorry. I know of a forgiving rockery."
  :shells    | :tibb   =>
    "Another who lives on stolen walnuts. There is room for a few more beside mine."

  :kippers   | :pruett => "M. Aubin is thinking of kippers. I have my curtains to consider."
  :kippers   | :blount =>
    "A challenge from the mess. No number of kippers has ever been too many for me."
  :kippers   | :finch  =>
    "A treat for Gladstone! He can never finish a pair, but they ought to be served together."
  :kippers   | :tibb   =>
    "Somebody means to feed me, and asks where to stop. I have given this a lot of thought."

  :recital   | :pruett =>
    "The man has come about the meter. He can call it out when he can reach it without paddling."
  :recital   | :blount => "Somebody has got hold of the Riot Act. I like it after breakfast."
  :recital   | :finch  => "Somebody has a ghost story for me. There is only one proper time."
  :recital   | :aubin  =>
    "The citation for my medal! But a raised voice would be fatal to the aspic just now."

  :lodging   | :pruett => "It's the new girl, wanting a bed as well as wages. There's a shelf."
  :lodging   | :blount =>
    "A recruit, asking for his billet. Fresh air never hurt anybody, and we need a lookout."
  :lodging   | :finch  => "Some poor soul with nowhere to go. I know who is obliged to take them in."
  :lodging   | :aubin  => "Somebody has trouble rising. I advise what I do for a brioche."

  _          | _       => panic("no reading has been written for this lodger")
}

test "everybody but its asker has a reading of each question" {
  question = each(Question.all)
  reader = each(Lodger.all)
  expect (reading(question, reader) == own_question) == (reader == question.asker)
}
