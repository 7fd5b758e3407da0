// What happens when there's nobody left to carry anything.
import ./aunt { Aunt, Stance, Temper }
import ./history { Topic }
import ./seating { Seating }

pub type Outcome = peace | truce | feud

// The sister who began it goes back to her first grievance. To falter is to mean well, and have
// the old insult come out anyway.
pub type Opening = confession | falter | jab

pub table Answer | outcome: Outcome {
  truth          | :peace
  translation    | :peace  // She softens the insult for herself.
  denial         | :truce  // She does that too, but her sister won't own up to it.
  cake           | :truce
  small_talk     | :truce
  other_cheek    | :truce
  rebuff         | :feud
  retort         | :feud
}

table opening_for(stance: Stance) -> Opening {
  :ready    => :confession
  :wavering => :falter
  :cold     => :jab
}

// `temper` is that of the sister who opens, and `stance` that of the one who answers.
table answer_to(opening: Opening, temper: Temper, stance: Stance) -> Answer {
  :confession     | _        | :ready    => :truth
  :confession     | _        | :wavering => :cake
  :confession     | _        | :cold     => :rebuff
  :falter         | :granite | :ready    => :denial
  :falter         | _        | :ready    => :translation
  :falter         | _        | :wavering => :small_talk
  :jab            | _        | :ready    => :other_cheek
  :falter or :jab | _        | _         => :retort
}

pub type Finale {
  pub readonly topic: Topic,
  pub readonly opening: Opening,
  pub readonly answer: Answer,
}

// Whether this is how it ends for two sisters who have heard just what these two have.
pub spec fn Finale.is_between(self, first: Aunt, second: Aunt) -> Bool {
  first.grievances.first() == @topic
    and @opening == opening_for(first.stance())
    and @answer == answer_to(@opening, first.temper, second.stance())
}

pub fn Finale.between(first: Aunt, second: Aunt, seated: Seating) -> Finale {
  // They would never do it while there was anybody to do it for them.
  proved require seated.guest_count() == 0
  claim result.is_between(first, second)

  // Peace has to be earned by what reached them, and can't be had from granite.
  claim if result.answer.outcome == :peace { first.stance() != :cold and second.warmth() > 0 }
  claim if first.temper == :granite or second.temper == :granite { result.answer.outcome != :peace }

  // If nothing has been passed on, nothing has been mended or made worse.
  claim if first.heard.is_empty() and second.heard.is_empty() { result.answer.outcome == :truce }

  opening = opening_for(first.stance())
  answer = answer_to(opening, first.temper, second.stance())
  Finale { topic: first.grievances[0], opening, answer }
}
