// How each guest alters a message, and its journey from one aunt to the other.
import ./cast { Guest }
import ./habits { author, inventor, is_in_character }
import ./menu { Course }
import ./message { Addition, Endearment, Gist, Message, Remark, Rumor }

// What anyone on the route can see and overhear. `whim` chooses among a guest's inventions.
pub data Scene { remark: Remark, course: Course, whim: Size }

pub type Change =
  | lost_addition(Addition)
  | lost_ending
  | lost_thread
  | dropped_word
  | dropped_rumor
  | made_inquiry
  | added(Addition)
  | misheard
  | pardoned
  | apologized
  | read_back
  | struck_hearsay
  | missed_start

// What one guest did, and the message as it left them.
pub data Hop { guest: Guest, change: Change?, message: Message }

pub fn retell(guest: Guest, heard: Message, scene: Scene) -> Hop {
  claim result.guest == guest and is_in_character(result, heard, scene)

  // No change goes unreported, and none is reported that wasn't made.
  claim (result.change is none) == (result.message == heard)
  claim if result.change is some(change) { author(change) == guest }

  // Nobody puts in what only someone else would think of.
  claim every addition in result.message.additions {
    heard.additions.has(addition) or inventor(addition) == guest
  }

  // What one guest has added is safe from all but the three whose habit is to cut.
  claim if guest is not (:otto | :lucian | :prudence) {
    every addition in heard.additions { result.message.additions.has(addition) }
  }

  var message = heard
  change = match guest {
    :otto => lose_the_end(edit message)
    :lucian => smooth_over(edit message)
    :pip => add(edit message, :look(scene.remark.look))
    :ida => mishear(edit message)
    :dolores => add(edit message, :rumor(Rumor.all[scene.whim % Rumor.all.size]))
    :felix => add(edit message, :endearment(Endearment.all[scene.whim % Endearment.all.size]))
    :ambrose => sanctify(edit message)
    :prudence => correct(edit message, scene.remark)
    :juno => miss_the_start(edit message)
    :barnaby => add(edit message, :request(scene.course))
  }

  Hop { guest, change, message }
}

fn add(edit message: Message, addition: Addition) -> Change? {
  message.additions.push(addition)
  :added(addition)
}

// Replaces all that's left of the sender's own sentence.
fn rephrase(edit message: Message, gist: Gist) {
  message.gist = gist
  message.ending = none
}

// Otto loses whatever came last, whether it was cruel or kind.
fn lose_the_end(edit message: Message) -> Change? {
  if message.additions.pop() is some(addition) { return :lost_addition(addition) }
  if message.ending is not none {
    message.ending = none
    return :lost_ending
  }

  if message.gist == :inquiry { return none }
  rephrase(edit message, :inquiry)
  :lost_thread
}

// Lucian drops the worst word. If that has gone already, he deals with the next worst thing.
fn smooth_over(edit message: Message) -> Change? {
  if message.gist is :blunt(tone) {
    message.gist = :tactful(tone)
    return :dropped_word
  }

  if message.additions.find_where(addition => addition is :rumor(_)) is some(at) {
    _ = message.additions.remove(at)
    return :dropped_rumor
  }

  if message.gist is not (:pardon | :mumbled) { return none }
  rephrase(edit message, :inquiry)
  :made_inquiry
}

fn mishear(edit message: Message) -> Change? {
  if message.is_misheard { return none }
  message.is_misheard = true
  :misheard
}

// Ambrose takes an open insult for a pardon, and anything milder for an apology.
fn sanctify(edit message: Message) -> Change? {
  if message.gist is :pardon | :apology { return none }
  is_insult = message.gist is :blunt(:jab | :retort | :indignant)
  rephrase(edit message, if is_insult { :pardon } else { :apology })
  if is_insult { :pardoned } else { :apologized }
}

// Prudence restores the sender's own sentence. If that's intact, she strikes out the rest.
fn correct(edit message: Message, remark: Remark) -> Change? {
  restored = Message { ..remark.message(), additions: message.additions }
  if message != restored {
    message = restored
    return :read_back
  }

  if message.additions.is_empty() { return none }
  message.additions.clear()
  :struck_hearsay
}

// Juno catches the subject and whatever follows it.
fn miss_the_start(edit message: Message) -> Change? {
  if message.gist == :mumbled { return none }
  message.gist = :mumbled
  :missed_start
}

pub type Journey { pub readonly scene: Scene, pub readonly hops: List<Hop> }
  // Each guest acted in character on what the one before passed on.
  claim every at, hop in @hops {
    is_in_character(
      hop,
      if at == 0 { @scene.remark.message() } else { @hops[at - 1].message },
      @scene,
    )
  }

// The message after the first `count` guests have handled it.
pub fn Journey.after(self, count: Size) -> Message {
  require count <= @hops.size

  if count == 0 { @scene.remark.message() } else { @hops[count - 1].message }
}

pub fn Journey.delivered(self) -> Message { @after(@hops.size) }

// The guests who can pass a message on as it was. asides.stet has no words for any other who did.
spec fn may_be_idle(guest: Guest) -> Bool { guest is :otto | :lucian | :ida | :prudence }

pub fn carry(scene: Scene, route: [Guest]) -> Journey {
  claim result.scene == scene and result.hops.size == route.size
  claim every at, hop in result.hops { hop.guest == route[at] }

  // Each guest on the route works on just what the one before passed on.
  claim every at, hop in result.hops { hop == retell(route[at], result.after(at), scene) }

  // Whatever was added, the one guest who would add it was there.
  claim every addition in result.delivered().additions { route.has(inventor(addition)) }

  // However it's garbled, it's about the same grievance, and only Ida can disguise that.
  claim result.delivered().topic == scene.remark.topic
  claim route.has(:ida) or result.delivered().is_misheard == scene.remark.is_misheard

  // So long as nobody has two chairs, most guests always find something to change.
  claim if route.all_distinct(guest => guest) {
    every hop in result.hops { hop.change is not none or may_be_idle(hop.guest) }
  }

  var journey = Journey { scene, hops: [] }
  for at, guest in route {
    // Ambrose and Juno have nothing to change only in their own work.
    invariant if journey.delivered().gist is :pardon | :apology { route[..at].has(:ambrose) }
    invariant if journey.delivered().gist == :mumbled { route[..at].has(:juno) }
    invariant if route.all_distinct(each => each) {
      every hop in journey.hops { hop.change is not none or may_be_idle(hop.guest) }
    }

    journey.hops.push(retell(guest, journey.delivered(), scene))
  }

  journey
}
