// An aunt's mind. All that she feels and says follows from the mood that she came in and the
// messages that have reached her. She's never handed a journey, or her sister's own remark.
import random
import ./cast { Sister }
import ./history { Tone, Topic }
import ./message { Look, Message, Remark }

// `pride` is how much kindness has to reach her before she's ready to make peace.
pub table Temper | pride: Int? {
  mellow         | 3
  prickly        | 7
  granite        | none
}

// After sixty years, either of them can take this much hurt without going cold.
const tolerance = 3

pub type Feeling = wounded | stung | unmoved | touched | melted | baffled
pub type Stance = cold | wavering | ready

// `doubts` is true if the message had an endearment that she didn't believe.
pub data Reaction { feeling: Feeling, warmth: Int, doubts: Bool }

pub type Aunt {
  pub readonly sister: Sister,
  pub readonly temper: Temper,
  pub readonly grievances: List<Topic>,  // in the order that she means to raise them
  pub readonly heard: List<Message> = [],
}
  claim every topic in @grievances { topic.holder == @sister }

pub fn Aunt.new(sister: Sister, edit rng: random.Rng) -> Aunt {
  claim result.sister == sister and result.heard.is_empty()

  var grievances = Topic.all.filter(topic => topic.holder == sister)
  rng.shuffle(edit grievances)
  temper: Temper = match rng.below(10) {
    0 => :granite
    1..=4 => :prickly
    else => :mellow
  }

  Aunt { sister, temper, grievances }
}

// Whether all that has changed in her is that she has heard this message.
pub spec fn only_heard(before: Aunt, after: Aunt, message: Message) -> Bool {
  after.heard == before.heard + [message]
    and (after.sister, after.temper, after.grievances)
      == (before.sister, before.temper, before.grievances)
}

// The aunt as she was when only the first `count` messages had reached her.
pub spec fn Aunt.after(self, count: Int) -> Aunt { Aunt { ..self, heard: @heard[..count] } }

pub fn Aunt.hear(edit self, message: Message) {
  claim only_heard(old self, self, message)

  @heard.push(message)
}

// The aunt as she would be if these had been the messages that reached her.
pub fn Aunt.if_told(self, messages: [Message]) -> Aunt { Aunt { ..self, heard: copy messages } }

fn endearment_warmth(message: Message) -> Int {
  claim result >= 0 and (result > 0) == is_flattering(message)

  message.additions.sum(addition => if addition is :endearment(_) { addition.warmth() } else { 0 })
}

table feeling_of(warmth: Int) -> Feeling {
  ..=-4   => :wounded
  -3..=-1 => :stung
  0..=1   => :unmoved
  2..=4   => :touched
  else    => :melted
}

spec fn is_flattering(message: Message) -> Bool {
  any addition in message.additions { addition is :endearment(_) }
}

// How she took the message at `at`. She believes only the first endearment of the evening.
pub fn Aunt.reaction(self, at: Size) -> Reaction {
  require at < @heard.size
  claim result.doubts
    == (is_flattering(@heard[at]) and any earlier in @heard[..at] { is_flattering(earlier) })

  // She takes everything else at its face value, rumors and all.
  claim result.doubts or result.warmth == @heard[at].warmth()
  claim (result.feeling == :baffled) == @heard[at].is_misheard

  message = @heard[at]
  flattery = endearment_warmth(message)
  doubts = flattery > 0 and @heard[..at].any(earlier => endearment_warmth(earlier) > 0)
  warmth = message.warmth() - if doubts { flattery } else { 0 }
  Reaction {
    feeling: if message.is_misheard { :baffled } else { feeling_of(warmth) },
    warmth,
    doubts,
  }
}

pub fn Aunt.last_reaction(self) -> Reaction { @reaction(@heard.size - 1) }

// The sum of the evening so far.
pub fn Aunt.warmth(self) -> Int {
  var total = 0
  for at in 0..@heard.size { total += @reaction(at).warmth }
  total
}

pub fn Aunt.stance(self) -> Stance {
  claim if @temper == :granite { result != :ready }
  claim if result == :ready { @warmth() > 0 }
  claim if @heard.is_empty() { result == :wavering }

  warmth = @warmth()
  if @temper.pride is some(pride) and warmth >= pride { return :ready }
  if warmth >= -tolerance { :wavering } else { :cold }
}

// Raises her next grievance. She hears one message a course, and opens every other course.
pub fn Aunt.open(self) -> Remark {
  claim result.topic.holder == @sister and not result.is_misheard

  topic = @grievances[@heard.size / 2]
  if @stance() == :ready { return Remark { topic, tone: :overture, look: :hopeful } }
  Remark { topic, tone: :jab, look: if topic.grievance().is_raw { :tearful } else { :smug } }
}

table answer_to(feeling: Feeling, is_forgiven: Bool) -> (Tone, Look) {
  :baffled                       | _     => (:puzzled, :giggling)
  :wounded or :stung or :unmoved | true  => (:indignant, :furious)
  :wounded                       | false => (:retort, :shaken)
  :stung                         | false => (:retort, :flushed)
  :unmoved                       | false => (:guarded, :peeking)
  :touched                       | _     => (:thaw, :smiling)
  :melted                        | _     => (:thaw, :tearful)
}

// Answers the last message that reached her, on its subject as she heard it.
pub fn Aunt.reply(self) -> Remark {
  require not @heard.is_empty()
  claim result.message().subject() == @heard[@heard.size - 1].subject()

  message = @heard[@heard.size - 1]
  (tone, look) = answer_to(@last_reaction().feeling, message.gist == :pardon)
  Remark { topic: message.topic, is_misheard: message.is_misheard, tone, look }
}
