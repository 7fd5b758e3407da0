import random
import ./cast { Sister }
import ./message { Gist, Message }

// An aunt who has been told the same thing until she takes this stance. It's none if she never
// does.
fn brought_to(stance: Stance, sister: Sister, seed: Int) -> Aunt? {
  var rng = random.new(seed)
  var aunt = Aunt.new(sister, edit rng)
  gist: Gist = if stance == :cold { :pardon } else { :apology }
  for _ in 0..5 {
    if aunt.stance() == stance { return aunt }
    aunt.hear(Message { topic: :piano, is_misheard: false, gist, ending: none, additions: [] })
  }

  none
}

fn outcome_of(first: Stance, second: Stance) -> Outcome? {
  empty_table = Seating.of([]) catch _ { panic("nobody was seated twice") }
  Finale.between(
    try brought_to(first, :augusta, 1),
    try brought_to(second, :vivienne, 1),
    empty_table,
  ).answer.outcome
}

test outcome_of {
  :ready, :ready       => :peace
  :ready, :wavering    => :truce
  :ready, :cold        => :feud
  :wavering, :ready    => :peace
  :wavering, :wavering => :truce
  :wavering, :cold     => :feud
  :cold, :ready        => :truce
  :cold, :wavering     => :feud
  :cold, :cold         => :feud
}
