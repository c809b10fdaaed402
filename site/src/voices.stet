// Who the porters are, and how they sound in the guest book.
import ./porters { Porter }
import ./scene { Walker }
import ./mountain { Place }

pub table introduction(porter: Porter) -> Str {
  :berta  => "You are Berta, who has carried up this mountain for thirty years and has never once measured anything."
  :anselm => "You are Anselm, a clockmaker's nephew. Berta started twenty minutes ago, and means to do just what you did."
  :ilse   => "You are Ilse, the blacksmith. You're up before Berta and Anselm, so whatever you take, they will find gone."
  :matteo => "You are Matteo, an actor between engagements. You have overslept, and will find whatever the others leave behind."
  :odile  => "You are Odile, a retired sea captain, and the first one up. All four of the others will follow in your wake."
}

pub table opening(porter: Porter) -> Str {
  :berta  => "One sofa, red, three seats. Nobody asked my opinion."
  :anselm => "The times below are exact. I had them on my back."
  :ilse   => "Stove. Cast iron. Ninety kilos."
  :matteo => "Picture a man, a mountain, and a second man, just as handsome, in the glass."
  :odile  => "Log of the bathtub. Wind westerly, plug in."
}

// What a porter is heard to do by way of a greeting.
pub table small_talk(porter: Porter, place: Place) -> Str {
  :berta  | :station or :chapel => "told me I was lifting it wrong"
  :berta  | :dairy              => "said the mountain was steeper in her day"
  :berta  | :glacier or :ridge  => "offered me a mint from behind the cushions"
  :berta  | _                   => "grunted, not unkindly"
  :anselm | :station or :chapel => "told me the time, twice"
  :anselm | :dairy              => "asked whether cheese was bad for clockwork"
  :anselm | :glacier or :ridge  => "asked me to look down for him"
  :anselm | _                   => "chimed"
  :ilse   | :station or :chapel => "nodded"
  :ilse   | :dairy              => "cracked a walnut in her elbow, and gave me half"
  :ilse   | :glacier or :ridge  => "called it fresh"
  :ilse   | _                   => "very nearly spoke"
  :matteo | :station or :chapel => "asked if I had seen his Hamlet"
  :matteo | :dairy              => "introduced me to his reflection"
  :matteo | :glacier or :ridge  => "recited something at the abyss"
  :matteo | _                   => "showed me how tired I looked"
  :odile  | :station or :chapel => "asked my name and port of origin"
  :odile  | :dairy              => "warned me about scurvy"
  :odile  | :glacier or :ridge  => "said she had seen worse off Cape Horn"
  :odile  | _                   => "hailed me from two feet away"
}

pub type Outcome = perfect | dented | benighted

pub fn outcome(walker: Walker) -> Outcome {
  if walker.stage != :home { :benighted } else if walker.dents > 0 { :dented } else { :perfect }
}

pub table closing(porter: Porter, ending: Outcome) -> Str {
  :berta  | :perfect   => "I am going to sit on it, and don't intend to get up."
  :berta  | :dented    => "It was like that when I got it."
  :berta  | :benighted => "I have slept on worse. In fact I own worse."
  :anselm | :perfect   => "It has not lost a second. I have lost about a year."
  :anselm | :dented    => "It now strikes thirteen. Please don't write to my uncle."
  :anselm | :benighted => "It struck every quarter of the night. I counted."
  :ilse   | :perfect   => "Lit it. Soup at seven."
  :ilse   | :dented    => "Door sticks. Kick it."
  :ilse   | :benighted => "Had a stove. Had no matches."
  :matteo | :perfect   => "Not a scratch on either of us. No flowers, please."
  :matteo | :dented    => "Seven years' bad luck, but there are more of me now."
  :matteo | :benighted => "I had twice as many stars as anyone else."
  :odile  | :perfect   => "Made port with all hands. First bath is the captain's."
  :odile  | :dented    => "She leaks, but outward, which makes a change."
  :odile  | :benighted => "Rode out the night at anchor. Morale fair."
}

// What the hut's warden makes of the day.
pub table verdict(delivered: Int, perfect: Int) -> Str {
  _ | 5 => "A perfect day. The warden wipes away a tear, and mentions a piano."
  5 | _ => "The warden turns the dents to the wall. There is a way to do it with none."
  0 | _ => "The warden spends another evening on the floor. Any climb can be lived again."
  _ | _ => "The warden leaves a lamp in the window. Live a climb again, and bring the rest home."
}
