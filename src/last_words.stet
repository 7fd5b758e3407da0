// The chronicler's account of the finale, and what each grievance was really about.
import ./evening { Evening }
import ./family { Family }
import ./finale { Answer, Opening }
import ./history { Topic }
import ./menu { Course }
import ./pen { Pen }
import ./stories { story }

// The holder of the grievance says the charge or the confession. Her sister answers the one with
// the comeback, and the other with the truth.
data LastWords { charge: Text, comeback: Text, confession: Text, truth: Text, sequel: Text }

fn last_words(topic: Topic, family: Family) -> LastWords {
  (augusta, vivienne) = (family.aunt_name(:augusta), family.aunt_name(:vivienne))
  (gussie, viv) = (family.pet_name(:augusta), family.pet_name(:vivienne))
  match topic {
    :jasmine => LastWords {
      charge: "You still overwater Mother's jasmine",
      comeback: "And you still walk past it with your nose in the air. I shall move it to the back.",
      confession: "I don't care about the jasmine. You took the last thing she touched, and then you didn't ask me round.",
      truth: "I water it whenever I think of ringing you. It's a wonder the poor thing hasn't drowned.",
      sequel: "They are going to repot it on Tuesday, and already disagree about the compost.",
    }
    :morris => LastWords {
      charge: "You sank Father's Morris",
      comeback: "And you have been dining out on it for fifty years. I wish I had sunk it deeper.",
      confession: "I never minded about the car. You were under the water for fourteen seconds, and I have been cross ever since.",
      truth: "You came in after me in your good coat. I never said thank you because it seemed too small.",
      sequel: "{vivienne} is driving her home. {augusta} has asked only that they avoid the harbour.",
    }
    :postcard => LastWords {
      charge: "You sent one postcard",
      comeback: "And you have had more use out of it than most people get from a novel.",
      confession: "I told you that I could manage, that winter. I couldn't. I wanted you to know without being told.",
      truth: "I did know. I wrote you forty pages, and they were all excuses, so I sent the tram.",
      sequel: "There is talk of Lisbon in the spring. They understand that the weather is mixed.",
    }
    :trifle => LastWords {
      charge: "You stole the Christmas trifle",
      comeback: "I rescued it, {augusta}. It was like eating a wet hassock.",
      confession: "I still make it every year, {viv}. It serves twelve. I am eating it until February.",
      truth: "So do I. I only put it in the magazine so that you'd write in and correct it.",
      sequel: "You are to expect them both at Christmas, with one trifle.",
    }
    :piano => LastWords {
      charge: "You sold our piano",
      comeback: "And I would sell it again, with you inside it.",
      confession: "I can't play my half by itself, {gussie}. It's all twiddles and rests. I just sit there, counting you.",
      truth: "It paid for Mother's night nurse. And I couldn't dust it any more, with nobody at the top end.",
      sequel: "When the band stopped they took over its piano. {augusta} counted, and {vivienne} didn't.",
    }
    :sailor => LastWords {
      charge: "You sent Anders away",
      comeback: "He didn't take much sending.",
      confession: "I can't even remember his face. I've only kept him up because it was something to be not speaking to you about.",
      truth: "He was married, {viv}. I thought you had better hate me than feel a fool. I didn't know that you'd be so thorough.",
      sequel: "They were last seen drinking to his wife, poor woman.",
    }
    :matinee => LastWords {
      charge: "You walked out at the interval",
      comeback: "So did the man next to me, and he was the author.",
      confession: "I only ever went on the stage so that you would have to sit still and look at me. Was I so very bad?",
      truth: "You were so good that I knew you'd never come home. I heard the second act from the cloakroom.",
      sequel: "{vivienne} gave her the whole second act in the car park. {augusta} stayed to the end.",
    }
    :locket => LastWords {
      charge: "That is my locket",
      comeback: "I shall be buried in it, {vivienne}, and you may come and look.",
      confession: "It's a hideous locket. I only wanted to have been somebody's favourite.",
      truth: "Then you had better open it, you goose. Whose picture did you think I'd been wearing?",
      sequel: "They are to have it on alternate weeks, and hand it over in person.",
    }
  }
}

pub fn tell_finale(edit pen: Pen, evening: Evening) {
  finale = evening.finale
  words = last_words(finale.topic, pen.family)
  first = pen.family.aunt_name(evening.first.sister)
  second = pen.family.aunt_name(evening.second.sister)

  if 0 < evening.exchanges.size < Course.all.size {
    pen.paragraph(
      "Having run out of relations so early, they ate the rest of the dinner in silence."
    )
  }

  pen.heading("The coffee")
  pen.paragraph(
    if evening.exchanges.is_empty() {
      "The waiter set down the pot and fled. \"Kindly tell my sister,\" {first} began, to the sugar bowl, and stopped."
    } else if evening.seating.window.is_empty() or evening.seating.band.is_empty() {
      """
        And so the long way round was nothing but empty chairs. "Kindly tell my sister," {first}
        began, and looked along the whole curve of them, until she came to the person at her elbow.
        """
    } else {
      """
        And so there was nothing between them but empty chairs, with napkins on them. "Kindly tell my
        sister," {first} began, and turned to the seat beside her, and the one beyond that. Then there
        was nowhere else to look.
        """
    }
  )

  pen.paragraph(opening(finale.opening, first, words))
  if evening.exchanges.is_empty() { pen.paragraph("({story(finale.topic, pen.family)})") }
  paragraphs = answer(edit pen, finale.answer, first, second, finale.topic)
  for paragraph in paragraphs { pen.paragraph(paragraph) }
}

fn opening(kind: Opening, first: Str, words: LastWords) -> Text {
  match kind {
    :confession => "{first} said it herself, and it came out rusty. \"{words.confession}\""
    :falter => """
      I am certain that she meant to say something else. But it was eleven years since she had
      tried, and her mouth went the way it knew. "{words.charge}," she said, and there was nobody
      to do anything about it.
      """
    :jab =>
      "\"{words.charge},\" said {first}. It got there in no time at all, and it arrived whole."
  }
}

// The second sister softens the insult for herself.
fn translating(second: Str, topic: Topic) -> List<Text> {
  [
    """
      {second} had been listening to messengers all evening, and she had picked up the trade. I
      watched her take that sentence, and lose the worst of it, and look at the face it came from.
      """,
    "\"You're asking about {topic.subject},\" she said. \"And you're nearly crying.\"",
  ]
}

fn answer(edit pen: Pen, kind: Answer, first: Str, second: Str, topic: Topic) -> List<Text> {
  words = last_words(topic, pen.family)
  truth = "\"{words.truth}\""
  match kind {
    :truth => [
      "{second} waited, from habit, for somebody to pass it on. Then she understood that it had already come.",
      truth,
      "She moved her cup closer, and then, since it was there, herself. {words.sequel}",
    ]
    :translation => translating(second, topic) + [
      "\"Yes,\" said {first}. \"{words.confession}\"",
      "{second} took her hand, rather as if it were a parcel. {truth}",
      words.sequel,
    ]
    :denial => translating(second, topic) + [
      "\"I have a cold,\" said {first}, who had made up her mind before she came.",
      "But she took the handkerchief that was offered, and has not given it back. I call it a truce.",
    ]
    :cake => [
      """
        {second} opened her mouth, and couldn't. But she took the icing off her cake, which {first}
        has always liked and she never has, and put it on a saucer, and gave it a very small
        push.
        """,
      "\"I can reach,\" said {first}. It isn't peace, {pen.family.bride}, but it has been eaten.",
    ]
    :small_talk => [
      "{second} had the answer to that. I saw her get it out and look at it, and put it back.",
      "\"That cake was dry,\" she said.",
      "\"Very dry,\" said {first}.",
      "They sat on and watched the dancing, disapproving of the same people. I call it a truce.",
    ]
    :other_cheek => [
      "\"I dare say,\" said {second}. \"I'm in on Sundays, if you would like to come and tell me again.\"",
      """
        {first}, who had put her whole weight against a door and found it open, said that she would
        have to look at her diary. She doesn't keep a diary. I call it a truce.
        """,
    ]
    :rebuff => [
      """
        It was the bravest thing that I have heard at a wedding, and it was too late. {second} had
        been told too much tonight, and took it for one more trick.
        """,
      "\"Kindly tell my sister,\" she said to an empty chair, \"that I have a train to catch.\"",
    ]
    :retort => [
      "{second} had hers ready. \"{words.comeback}\"",
      pen.vary([
        """
          They rose together, and gathered their wraps with the same movement, which is their
          mother's. They left by different doors, and then had to wait for taxis under the same
          small awning. The feud is in excellent health.
          """,
        """
          That was all. Neither would be the first to leave, and they were still there when the
          caterers took away the table. The feud goes on, and I think each was glad to hear that
          the other's voice is holding up.
          """,
        """
          Then they went back to the feud, like two people getting into their own beds. Each has
          asked me, separately, whether the other got home safely.
          """,
      ]),
    ]
  }
}
