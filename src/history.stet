// The family's old grievances, and everything that the sisters can say about them.
part history_augusta, history_vivienne

import ./cast { Sister }

// `misheard` is what the subject sounds like to Great-Aunt Ida.
pub table Topic | holder: Sister | subject: Str               | misheard: Str {
  jasmine       | :augusta       | "Mother's jasmine"         | "Mother's jazzman"
  morris        | :augusta       | "Father's Morris"          | "Father's florist"
  postcard      | :augusta       | "the postcard from Lisbon" | "the coastguard from Lisbon"
  trifle        | :augusta       | "the Christmas trifle"     | "the Christmas rifle"
  piano         | :vivienne      | "the old piano"            | "the old soprano"
  sailor        | :vivienne      | "the Danish sailor"        | "the Danish tailor"
  matinee       | :vivienne      | "the Harrogate matinee"    | "the Harrogate manatee"
  locket        | :vivienne      | "Granny's locket"          | "Granny's rocket"
}

// The sister who holds a grievance raises it with a jab or an overture. The rest are replies.
pub type Tone = jab | overture | retort | guarded | thaw | puzzled | indignant

// Words as they're said to the messenger ("she still…") and as they're relayed ("you still…").
// A % stands for the subject, so that it can be misheard.
pub data Words { said: Str, relayed: Str }

pub data Ending { words: Words, is_tender: Bool }

// Even a kind line has a worst word. `milder` takes its place, if the sentence needs one.
pub data Line { words: Words, worst: Str, milder: Str = "", ending: Ending? = none }

// `is_raw` is true if the holder can't mention it without being close to tears.
pub data Grievance {
  is_raw: Bool,
  jab: Line,
  overture: Line,
  retort: Line,
  guarded: Line,
  thaw: Line,
  puzzled: Line,
}

pub fn Topic.grievance(self) -> Grievance {
  match self {
    :jasmine => jasmine()
    :morris => morris()
    :postcard => postcard()
    :trifle => trifle()
    :piano => piano()
    :sailor => sailor()
    :matinee => matinee()
    :locket => locket()
  }
}

pub fn Topic.line(self, tone: Tone) -> Line {
  grievance = @grievance()
  match tone {
    :jab => grievance.jab
    :overture => grievance.overture
    :retort => grievance.retort
    :guarded => grievance.guarded
    :thaw => grievance.thaw
    :puzzled => grievance.puzzled
    :indignant => indignant(self)
  }
}

// The relayed words, without the worst of them.
pub fn Line.softened(self) -> Text {
  @words.relayed.replace(@worst, @milder).words().list().join(" ")
}

fn words(said: Str, relayed: Str) -> Words { Words { said, relayed } }

fn tender(said: Str, relayed: Str) -> Ending {
  Ending { words: words(said, relayed), is_tender: true }
}

fn barbed(said: Str, relayed: Str) -> Ending {
  Ending { words: words(said, relayed), is_tender: false }
}

// Being forgiven is much the same whatever it's for, so the topics share these replies.
fn indignant(topic: Topic) -> Line {
  match Int(topic) % 3 {
    0 => Line {
      words: words(
        "she may keep her sanctimonious pardon for %",
        "you may keep your sanctimonious pardon for %",
      ),
      worst: "sanctimonious",
      ending: barbed("and I forgave her first", "and she forgave you first"),
    }
    1 => Line {
      words: words(
        "it is nauseatingly big of her to overlook %",
        "it is nauseatingly big of you to overlook %",
      ),
      worst: "nauseatingly",
      ending: barbed("and her halo is on crooked", "and your halo is on crooked"),
    }
    else => Line {
      words: words("she is an insufferable angel about %", "you are an insufferable angel about %"),
      worst: "insufferable",
      ending: tender("and I liked her better shouting", "and she liked you better shouting"),
    }
  }
}
