// What it means for a guest to act in character. Only claims use this. It's kept apart from the
// code in relay.stet that it judges, so that one slip can't change both.
import ./cast { Guest }
import ./message { Addition, Message }
import ./relay { Change, Hop, Scene }

// The only guest in whose character it is to make this addition.
pub spec fn inventor(addition: Addition) -> Guest {
  match addition {
    :look(_) => :pip
    :rumor(_) => :dolores
    :endearment(_) => :felix
    :request(_) => :barnaby
  }
}

// The only guest in whose character it is to make this change.
pub spec fn author(change: Change) -> Guest {
  match change {
    :lost_addition(_) | :lost_ending | :lost_thread => :otto
    :dropped_word | :dropped_rumor | :made_inquiry => :lucian
    :added(addition) => inventor(addition)
    :misheard => :ida
    :pardoned | :apologized => :ambrose
    :read_back | :struck_hearsay => :prudence
    :missed_start => :juno
  }
}

// Whether two messages are the same, apart from what guests have added to them.
spec fn same_sentence(one: Message, other: Message) -> Bool {
  (one.topic, one.is_misheard, one.gist, one.ending)
    == (other.topic, other.is_misheard, other.gist, other.ending)
}

spec fn has_rumor(message: Message) -> Bool {
  any addition in message.additions { addition is :rumor(_) }
}

spec fn is_open_insult(message: Message) -> Bool {
  message.gist is :blunt(:jab | :retort | :indignant)
}

// Whether a guest who hears this message has cause to make this change.
spec fn is_called_for(change: Change, heard: Message, scene: Scene) -> Bool {
  match change {
    :lost_addition(_) => not heard.additions.is_empty()
    :lost_ending => heard.additions.is_empty() and heard.ending is not none
    :lost_thread => heard.additions.is_empty() and heard.ending is none and heard.gist != :inquiry
    :dropped_word => heard.gist is :blunt(_)
    :dropped_rumor => heard.gist is not :blunt(_) and has_rumor(heard)
    :made_inquiry => heard.gist is :pardon | :mumbled and not has_rumor(heard)
    :added(:look(look)) => look == scene.remark.look
    :added(:request(course)) => course == scene.course
    :added(:rumor(_) | :endearment(_)) => true
    :misheard => not heard.is_misheard
    :pardoned => is_open_insult(heard)
    :apologized => not is_open_insult(heard) and heard.gist is not (:pardon | :apology)
    :read_back => not same_sentence(heard, scene.remark.message())
    :struck_hearsay =>
      same_sentence(heard, scene.remark.message()) and not heard.additions.is_empty()
    :missed_start => heard.gist != :mumbled
  }
}

// Whether `passed` is `heard` with this change made to it, and nothing else.
spec fn is_effect_of(change: Change, heard: Message, passed: Message, scene: Scene) -> Bool {
  match change {
    :lost_addition(addition) =>
      same_sentence(passed, heard) and heard.additions == passed.additions + [addition]
    :lost_ending => passed == Message { ..heard, ending: none }
    :lost_thread | :made_inquiry => passed == Message { ..heard, gist: :inquiry, ending: none }
    :dropped_word => heard.gist is :blunt(tone)
      and passed == Message { ..heard, gist: :tactful(tone) }
    :dropped_rumor => same_sentence(passed, heard)
      and heard.additions.find_where(addition => addition is :rumor(_)) is some(at)
      and passed.additions == heard.additions[..at] + heard.additions[at + 1..]
    :added(addition) =>
      same_sentence(passed, heard) and passed.additions == heard.additions + [addition]
    :misheard => passed == Message { ..heard, is_misheard: true }
    :pardoned => passed == Message { ..heard, gist: :pardon, ending: none }
    :apologized => passed == Message { ..heard, gist: :apology, ending: none }
    :read_back =>
      same_sentence(passed, scene.remark.message()) and passed.additions == heard.additions
    :struck_hearsay => passed == scene.remark.message()
    :missed_start => passed == Message { ..heard, gist: :mumbled }
  }
}

// Whether this guest did one thing that his or her habit calls for, and just that. A guest only
// leaves a message alone if the habit calls for nothing.
pub spec fn is_in_character(hop: Hop, heard: Message, scene: Scene) -> Bool {
  if hop.change is some(made) {
    author(made) == hop.guest
      and is_called_for(made, heard, scene)
      and is_effect_of(made, heard, hop.message, scene)
  } else {
    hop.message == heard and every change: Change {
      author(change) != hop.guest or not is_called_for(change, heard, scene)
    }
  }
}
