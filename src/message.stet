// A message on its way from one aunt to the other: how it reads, and how warm it sounds.
import ./history { Ending, Line, Tone, Topic }
import ./menu { Course }

// How the sender looked, in Pip's words.
pub table Look | warmth: Int | words: Str {
  tearful      | 3           | "she's nearly crying"
  smug         | -1          | "she looked really pleased with herself"
  flushed      | -1          | "her neck's gone all blotchy"
  shaken       | 2           | "her hands are wobbling"
  peeking      | 1           | "she looks at you when you're not looking"
  hopeful      | 2           | "she practised it first, into her napkin"
  smiling      | 2           | "she smiled by accident"
  giggling     | 1           | "she's trying not to laugh"
  furious      | -2          | "she's bent her spoon"
}

// What Dolores adds.
pub table Rumor | words: Str {
  family        | "the whole family agrees with her"
  hat           | "she thinks that hat is brave"
  lawyer        | "she has been to see a solicitor"
  church        | "she said much worse in church"
  age           | "she has been telling people your real age"
  gift          | "she knows what you paid for those fish knives"
}

// What Felix adds.
pub table Endearment | words: Str {
  winter             | "it has been winter in her heart without you"
  photograph         | "she keeps your photograph under her pillow"
  dusk               | "she thinks of you whenever the lamps are lit"
  radiant            | "she has never seen you look so radiant"
  letters            | "she has written you a hundred letters and burned them all"
  shore              | "you are the shore to her little boat"
}

// Something that the sender never said.
pub type Addition = look(Look) | rumor(Rumor) | endearment(Endearment) | request(Course)

pub fn Addition.words(self) -> Text {
  match self {
    :look(look) => look.words
    :rumor(rumor) => rumor.words
    :endearment(endearment) => endearment.words
    :request(course) => "she'd like your {course.morsel}, if you've finished"
  }
}

pub fn Addition.warmth(self) -> Int {
  match self {
    :look(look) => look.warmth
    :rumor(_) => -2
    :endearment(_) => 3
    :request(_) => 1  // They always used to eat off each other's plates.
  }
}

// What has become of the main clause.
pub type Gist = blunt(Tone) | tactful(Tone) | mumbled | inquiry | pardon | apology

pub fn Gist.warmth(self) -> Int {
  match self {
    :blunt(tone) => blunt_warmth(tone)
    :tactful(tone) => blunt_warmth(tone) + 2
    :mumbled => 0
    :inquiry => 1
    :pardon => -4  // Nothing is so hard to forgive as being forgiven.
    :apology => 2
  }
}

table blunt_warmth(tone: Tone) -> Int {
  :jab or :retort or :indignant => -3
  :guarded or :puzzled          => -1
  :overture or :thaw            => 1
}

// A message doesn't record who changed it, so an aunt who is handed one can't find out.
pub data Message {
  topic: Topic,
  is_misheard: Bool,
  gist: Gist,
  ending: Tone?,  // the line whose ending is still attached
  additions: List<Addition>,
}

pub fn Message.subject(self) -> Str {
  if @is_misheard { @topic.misheard } else { @topic.subject }
}

pub fn Message.closing(self) -> Ending? { @topic.line(try @ending).ending }

// The message as it would be put to the aunt whom it's for.
pub fn Message.words(self) -> Text {
  clause: Text = match @gist {
    :blunt(tone) => "She says {@topic.line(tone).words.relayed}"
    :tactful(tone) => "She says {@topic.line(tone).softened()}"
    :mumbled => "Something something %"
    :inquiry => "She asked about %"
    :pardon => "She forgives you for %"
    :apology => "She is heartily sorry about %"
  }

  var words = clause.replace("%", @subject()), tail_count = 0
  if @closing() is some(ending) {
    words.add(", {ending.words.relayed}")
    tail_count += 1
  }

  for at, addition in @additions { words.add("{joint(tail_count + at)} {addition.words()}") }
  words + "."
}

// One tail can share the sentence. The rest need their own.
table joint(earlier_tails: Int) -> Str {
  0    => ", and"
  1    => ". And"
  2    => ". Also,"
  3    => ". Oh, and"
  else => ". And"
}

// How kind the message sounds to someone who believes all of it. Below zero, it hurts. An aunt
// may not believe it all, so for what it did to her, ask for her `reaction`.
pub fn Message.warmth(self) -> Int {
  // Nobody can be much hurt or much comforted by the wrong subject.
  var warmth = if @is_misheard { 0 } else { @gist.warmth() }
  if @closing() is some(ending) {
    warmth += if ending.is_tender { 2 } else { -1 }
  }

  warmth + @additions.sum(addition => addition.warmth())
}

// What an aunt really says, and how she looks as she says it.
pub data Remark { topic: Topic, is_misheard: Bool = false, tone: Tone, look: Look }

pub fn Remark.line(self) -> Line { @topic.line(@tone) }

// The remark as a faithful messenger would deliver it.
pub fn Remark.message(self) -> Message {
  Message {
    topic: @topic,
    is_misheard: @is_misheard,
    gist: :blunt(@tone),
    ending: if @line().ending is none { none } else { @tone },
    additions: [],
  }
}

// The remark as it's said to the first messenger.
pub fn Remark.words(self) -> Text {
  line = @line()
  clause = line.words.said.replace("%", @message().subject())
  if line.ending is some(ending) {
    "Tell her {clause}, {ending.words.said}."
  } else {
    "Tell her {clause}."
  }
}
