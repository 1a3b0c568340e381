// How each lodger acts on the answer to their own question. They believe that it came from whoever
// they meant to ask, whichever lodger is in the habit of writing those words.
import ./wording { Phrase, Question, Wording }

pub fn deed(question: Question, answer: Wording) -> Text {
  require answer.could_answer(question)

  match (question, answer) {
    (:poster, _) =>
      "It isn't what I'd have thought of, but it does catch the eye. Forty lampposts now have his "
        + "picture, and under it: {answer.words().upper_ascii()}"
    (:door, _) => "It'll keep out the wrong sort. The front door now says, in two coats of green: "
      + answer.words().upper_ascii()
    (_, :reply(phrase)) => on_reply(question, phrase)
    else => panic("only a reply can answer this question")
  }
}

table on_reply(question: Question, phrase: Phrase) -> Text {
  :rent_day  | :floor_dry =>
    "Then it'll be dry. I have lit both fires, and I'm going over it with the bellows."
  :rent_day  | :eleven    => "Eleven it is. I have wound the hall clock, and put it on ten minutes."
  :rent_day  | :midnight  =>
    "He is ashamed to be seen paying. I shall sit up in the hall, in my good nightcap."
  :rent_day  | :wobbling  =>
    "So it's the banister he's holding out for. I have sent for a man with a mallet."
  :rent_day  | :thursday  =>
    "It has been Thursday since Easter. This time I'm having my hair done for it."
  :rent_day  | :mother    =>
    "So he has expectations. I have stopped sending his mother my calf's-foot jelly."

  :hand      | :washed    =>
    "A fair condition. I have drawn carbolic from stores, and done both to be safe."
  :hand      | :dead_body => "Spirited woman. I shall withdraw to prepared positions and oil something."
  :hand      | :yes       => "By Jove! I have sent my dress trousers to be let out, at the double."
  :hand      | :no        => "Repulsed with losses. I have put the ring back on the curtain."
  :hand      | :mother    => "Didn't know she had one. I have sent the old lady a bicycle."
  :hand      | :floor_dry =>
    "Accepted, subject to the state of the ground. I have sent down my own bath towel."
  :hand      | :wobbling  =>
    "Overcome, poor woman. I have sent down brandy, and hold myself in readiness."

  :gladstone | :dead_body =>
    "He has buried him, or he's sitting on him. I shall search wherever the Major lies down."
  :gladstone | :cupboard  =>
    "Among the pillowcases, the lamb! I shall go through them one by one, with a sardine."
  :gladstone | :roof      =>
    "And he has no head for heights. I have borrowed a ladder and pinned up my skirt."
  :gladstone | :vicarage  => "He was always High Church. I shall call for him in my best hat."
  :gladstone | :bed       => "It doesn't say whose. I shall have to do them all."

  :eggs      | :one       => "Such austerity! I have divided the egg into courses."
  :eggs      | :nil       => "A pudding without eggs. It is daring. I have substituted more kipper."
  :eggs      | :two       => "The English are sentimental even in this. I introduced them before I broke them."
  :eggs      | :bath      => "At last, a patron with vision. I have ordered nine hundred, and an oar."
  :eggs      | :eleven    =>
    "Eleven! Of course! With ten it is a mere custard. I have wept a little into the bowl."

  :in_kind   | :washed    =>
    "She will take verse, provided it's clean. I have cut the stanza about the milkmaid."
  :in_kind   | :dead_body =>
    "She will take nothing but an elegy, and not yet. I've put it by, and pawned my boots."
  :in_kind   | :yes       => "She hungers for literature! I have begun an Ode to Arrears."
  :in_kind   | :no        =>
    "Philistine. I have looked for money in my other coat, and found that I have no other "
      + "coat."
  :in_kind   | :mother    =>
    "Her mother must have been wronged by a poet. I have put away my pen, out of respect."
  :in_kind   | :floor_dry =>
    "She will take verse, once there's somewhere dry to stack it. I am tying it in bundles."
  :in_kind   | :wobbling  =>
    "She will take verse, once the metre is steady. I have put a book under one foot."

  :shillings | :one       => "It's more than last month. I have dusted a place for it."
  :shillings | :nil       =>
    "Well, it's honest. I've written it in the book, and I shall expect it in full."
  :shillings | :two       =>
    "That's the first sense he's shown about money. I shall keep them in the one sock."
  :shillings | :bath      =>
    "He's come into something. I have put the plug in, and told the others to use the sink."
  :shillings | :eleven    => "Eleven shillings! I have been and looked at a hat."

  :kneel     | :dead_body => "Romantic, if morbid. I have practised on a rolled carpet."
  :kneel     | :cupboard  =>
    "Close country, but warm. I've reconnoitred, and can manage it if I leave one leg outside."
  :kneel     | :roof      =>
    "Commanding position. I have chalked a cross by the chimney, and roped myself to it."
  :kneel     | :vicarage  => "Saves a journey afterwards. I have sent a cushion on ahead."
  :kneel     | :bed       => "Low ceiling. Still, I have crawled under worse for less."

  :stocking  | :washed    =>
    "So the flavour must come from the kipper alone. I have rinsed it three times, and it is "
      + "perfect."
  :stocking  | :dead_body =>
    "She wishes to be buried in them. I respect this. I shall use the Major's hat."
  :stocking  | :yes       =>
    "Such passion! I took it straight from the leg, so to speak, and it has gone into the pot "
      + "as it was."
  :stocking  | :no        => "Then the pudding must hold itself together, as I do."
  :stocking  | :mother    =>
    "It is an heirloom. I have made do with a glove, and the pudding will have fingers."
  :stocking  | :floor_dry =>
    "She will not go barefoot in the wet. I am fanning her landing with a tray."
  :stocking  | :wobbling  =>
    "Naturally, she must stand on one leg to remove it. I have sent her down a chair."

  :verses    | :one       => "A single perfect sheet. I have been crossing out since dinner."
  :verses    | :nil       => "She understands that the purest poem is silence. I have made a fair copy."
  :verses    | :two       => "A pair of sonnets, facing. I shall have them rhyme with each other."
  :verses    | :bath      => "An epic! I have taken the measurements, and begun at the tap end."
  :verses    | :eleven    =>
    "One short of Milton. She has a sense of proportion. I have sent out for ink."

  :call      | :floor_dry =>
    "I have posted myself on the stairs with a blotter, and take a reading every quarter hour."
  :call      | :eleven    => "Eleven hundred hours. I have synchronised my watch with my other watch."
  :call      | :midnight  => "A night attack! I have muffled my boots, and the carnations."
  :call      | :wobbling  => "She has noticed the knee. I have put it in a splint."
  :call      | :thursday  => "No hour given, so I shall parade from dawn."
  :call      | :mother    => "A siege, then. I have laid in biscuit, and sent the old lady a toboggan."

  :hope      | :floor_dry =>
    "Then I need never give up. I am keeping it damp with a little watering can."
  :hope      | :eleven    => "Eleven what? Years, I expect. I have ordered more sardines."
  :hope      | :midnight  => "I shall give up at midnight, and begin again at five past."
  :hope      | :wobbling  => "It means my chin. Then it won't be for some time."
  :hope      | :thursday  =>
    "So soon! I have dyed his basket black, but only with something that washes out."
  :hope      | :mother    =>
    "Quite right, for I am all the mother that Gladstone has. I have started on cod liver oil."

  :cool      | :dead_body =>
    "She has a dead body? Ah, she means the Major. I shall stand it on him during his nap."
  :cool      | :cupboard  => "Dark, warm and English. It shall rest there under a clean petticoat."
  :cool      | :roof      => "The altitude will do it good. It shall go up beside the chimney."
  :cool      | :vicarage  =>
    "Sanctuary! It shall go round by cab, and I shall tell them that it's an orphan."
  :cool      | :bed       => "It shall go beneath mine, where I can hear it settle."

  :safe      | :washed    =>
    "He means my neck. It seems a high price for a staircase, but I have done the front."
  :safe      | :dead_body =>
    "The Major is prepared to die for me on the stairs. I shall stay up here, and spare him."
  :safe      | :yes       => "I went down as far as the aspidistra. It was wonderful. I may go again."
  :safe      | :no        =>
    "I thought not. I have knotted my sheets together, and I'm living on the window box."
  :safe      | :mother    => "Mother is here? I have pushed the wardrobe across the door."
  :safe      | :floor_dry =>
    "So he has dealt with the bailiff, and is mopping up. I shall allow an hour, and ask no "
      + "questions."
  :safe      | :wobbling  =>
    "He means the staircase. I have stood my tooth glass on the top step, and am watching the "
      + "water."

  :doctors   | :one       => "Only one? That could take years. I have sent round the names of two more."
  :doctors   | :nil       =>
    "Then the woman will live for ever. I have sent round a doctor at my own expense."
  :doctors   | :two       =>
    "Two will disagree, and that's always hopeful. I have put my black gloves out to air."
  :doctors   | :bath      => "Nobody survives that many. I have ordered the ham."
  :doctors   | :eleven    =>
    "Eleven, at a guinea a time! There'll be nothing left. I have hidden their hats."

  :money     | :dead_body => "So it's to be in his will. I have taken away his second blanket."
  :money     | :cupboard  => "At least it won't be damp. I have cleared a shelf, and counted the towels."
  :money     | :roof      => "That's his idea of putting the rent up. I have had the gutters cleared."
  :money     | :vicarage  => "He wants a witness. I have warned the vicar that it isn't for the organ."
  :money     | :bed       =>
    "He knows that I look there every night. I have put a dab of treacle on the broom."

  :children  | :one       => "A small, picked force. I have put the child down for Sandhurst."
  :children  | :nil       =>
    "No reinforcements. We shall hold out alone, and I have countermanded the rocking horse."
  :children  | :two       =>
    "Sound. Never post a sentry singly. I have indented for two cots and a password."
  :children  | :bath      => "A regiment! I have measured the bath, and shall drill them in it by fours."
  :children  | :eleven    => "She wants a cricket side! I have drawn up the batting order."

  :appeal    | :washed    => "So it was only the suit! I have had it boiled, with the medals on."
  :appeal    | :dead_body =>
    "She means to hold out to the last. Magnificent. I have lowered my towel to half mast."
  :appeal    | :yes       => "Carried at the second assault! I have ordered a larger carnation."
  :appeal    | :no        => "Repulsed, and with no appeal. I have mentioned myself in dispatches."
  :appeal    | :mother    =>
    "The old lady holds the pass. I have sent her a brochure about the Matterhorn."
  :appeal    | :floor_dry =>
    "She'll have me after all, once the going is firm. I have opened every window on the stairs."
  :appeal    | :wobbling  =>
    "She'll have me, if I can keep a stiff upper lip. I have waxed the moustache solid."

  :outing    | :floor_dry =>
    "He is afraid of slipping, at his age. I have put down newspaper as far as the gate."
  :outing    | :eleven    =>
    "How punctual soldiers are! I have cut sandwiches for two, and a sardine for one."
  :outing    | :midnight  =>
    "He knows that all the best cats are out then. I have trimmed the lantern, and told nobody."
  :outing    | :wobbling  => "It is his old wound, poor man. I have borrowed a bath chair."
  :outing    | :thursday  =>
    "He is giving up his whole day! I have knitted him something for the waiting about."
  :outing    | :mother    =>
    "He isn't allowed out, at his age! I have got the vicar to certify that I am respectable."

  :bedroom   | :washed    =>
    "He is shy about the state of it. I have left a pail and some soap outside his door."
  :bedroom   | :dead_body => "Then he has something in there. I have been mewing through his keyhole."
  :bedroom   | :yes       =>
    "How eager he is! I shall take a sardine for Gladstone, and a hatpin for the Major."
  :bedroom   | :no        =>
    "An innocent man would have said yes. I have put a tumbler to the floor, and am listening."
  :bedroom   | :mother    => "So he keeps his mother in there! I have pushed a tract under the door."
  :bedroom   | :floor_dry =>
    "Why is his floor wet? Oh, Gladstone, how could you! I have sent down a cloth."
  :bedroom   | :wobbling  =>
    "He means the washstand, and I know who likes to sit on it. I have sent down some cream."

  :shells    | :dead_body => "The poet wishes for a monument. I have begun it, in mosaic."
  :shells    | :cupboard  =>
    "Among the linen, white upon white! He has a criminal mind. I have begun to iron them."
  :shells    | :roof      => "The pigeons will be blamed! I have taught myself to throw overarm."
  :shells    | :vicarage  => "Of course, it will be taken for Easter. I have begun to paint them."
  :shells    | :bed       => "It is what he does with his poems. I have practised getting up on tiptoe."

  :kippers   | :one       =>
    "One is too many, and none is too few. I have sharpened my knife, and shall use a fraction."
  :kippers   | :nil       =>
    "No number is too many! She is a woman of appetite. I have telegraphed to Yarmouth."
  :kippers   | :two       =>
    "She is right, for two would only talk to each other. I have chosen a bachelor."
  :kippers   | :bath      =>
    "So there is a limit, and she has measured it. I have filled the bath, and taken some out."
  :kippers   | :eleven    =>
    "Ten, then. How fine is the line between genius and excess! I have reprieved the eleventh."

  :recital   | :floor_dry =>
    "She wants somewhere to swoon. I have lent my blotting paper to the linoleum."
  :recital   | :eleven    => "A morning audience, while she is fresh. I have begun gargling."
  :recital   | :midnight  => "She wants it by candlelight. I have put in an owl."
  :recital   | :wobbling  => "She has noticed my voice. I am rehearsing with a flat iron on my chest."
  :recital   | :thursday  =>
    "On rent day itself, before witnesses. I have marked the pauses for applause."
  :recital   | :mother    =>
    "It is too strong for her mother! Suppressed at last. I have put it in a plain wrapper."

  :lodging   | :dead_body =>
    "She offers me the top shelf of the family vault. A permanent address! I have packed a muffler."
  :lodging   | :cupboard  =>
    "A warm room, and she thinks it a punishment. I have practised folding myself in three."
  :lodging   | :roof      => "A step up from the garret. I have packed an umbrella, and a rhyme for stars."
  :lodging   | :vicarage  =>
    "She has thrown me on the parish. I have looked out my least pagan nightshirt."
  :lodging   | :bed       => "She has let the top of it, then. I have moved my pillow down a storey."

  _          | _          => panic("no deed has been written for this answer")
}
