// The chronicler's sentence on what each guest did to a message. Every one names the guest.
import ./cast { Guest }
import ./message { Addition }
import ./pen { Pen }
import ./relay { Change, Hop, Scene }

// `is_worse` says whether the listener would take this guest's version less warmly than the one
// that the guest was handed.
pub fn aside(edit pen: Pen, hop: Hop, scene: Scene, is_worse: Bool) -> Text {
  if hop.change is some(change) {
    changed(edit pen, change, scene, is_worse)
  } else {
    idle(edit pen, hop.guest)
  }
}

// A judgment goes in a phrase's blank, so that the pen counts both forms as one phrase.
fn changed(edit pen: Pen, change: Change, scene: Scene, is_worse: Bool) -> Text {
  match change {
    :lost_addition(addition) => pen.vary(
      [
        "Otto set off well, but never got as far as %.",
        "Otto had % on the tip of his tongue, where it remains.",
        "Otto said there was something else as well, and it would come to him. It was %.",
        "Otto stopped to look for his napkin, and that was the end of %.",
      ],
      gist_of(addition),
    )
    :lost_ending => pen.vary([
      "Otto got as far as the comma, and felt he had done enough.",
      "Otto was offered more wine halfway through, and the ending went.",
      "Otto lost the ending, and patted his pockets for it.",
      "Otto paused for breath, and was reminded of a man he knew in Leeds.",
    ])
    :lost_thread => pen.vary([
      "Otto, with no ending to lose, lost the middle, and supposed it had been a question.",
      "Otto kept hold of the subject, but not of what had been said about it.",
      "Otto began it three times and settled for the general idea.",
    ])
    :dropped_word => pen.vary(
      [
        "Lucian let the word \"%\" slide quietly under the table.",
        "Lucian felt that \"%\" did not reflect the sender's true position.",
        "Lucian once stopped a war with a cough, and he coughed now, just at \"%\".",
        "Lucian held \"%\" back for further consultation.",
        "Lucian could find no equivalent for \"%\" in the language of diplomacy.",
        "Lucian removed \"%\" as one would a fishbone, behind his hand.",
      ],
      scene.remark.line().worst,
    )
    :dropped_rumor => pen.vary([
      "Lucian declined to repeat unconfirmed reports.",
      "Lucian knew an unreliable source when he sat near one.",
    ])
    :made_inquiry => pen.vary([
      "Lucian thought this would go down better as a polite inquiry.",
      "Lucian shut his eyes briefly, and redrafted.",
    ])
    :added(addition) => added(edit pen, addition)
    :misheard => pen.vary([
      "Ida said there was no need to shout, she had heard perfectly.",
      "Ida thought it an odd thing to bring up, but passed it on.",
      "Ida had it repeated twice, and got it wrong with confidence.",
      "Ida took it in her bad ear. (The other is her worse ear.)",
    ])
    :pardoned => pen.vary(
      [
        "Ambrose saw at once what a Christian must mean by this.",
        "Ambrose looked for the good in it, and I am afraid he found some.",
        "Ambrose put his fingertips together and %.",
      ],
      if is_worse { "made it very much worse" } else { "pronounced absolution" },
    )
    :apologized => pen.vary([
      "Ambrose knows a contrite heart when he hears one, and often when he doesn't.",
      "Ambrose rendered it into the language of the Prayer Book.",
      "Ambrose received it as a confession, from habit.",
      "Ambrose bowed his head, and gave what he felt to be the spirit of it.",
    ])
    :read_back => pen.vary(
      [
        "Prudence said that was not what the witness said, and read it back.",
        "Prudence had taken down the original on the menu%.",
        "Prudence turned back a page and corrected the record.",
        "Prudence, who can hear a whisper across the Old Bailey, put it all back.",
      ],
      if is_worse { ", more's the pity" } else { "" },
    )
    :struck_hearsay => pen.vary([
      "Prudence struck out the rest as hearsay.",
      "Prudence ruled that the additions were not evidence.",
    ])
    :missed_start => pen.vary([
      "Juno got one earphone out in time for the end.",
      "Juno, under the tablecloth, was texting someone about how bored she was.",
      "Juno sighed from the soles of her boots, and summarised.",
      "Juno had not realised that she was being spoken to.",
    ])
  }
}

table gist_of(addition: Addition) -> Str {
  :look(_)       => "the part about how she looked"
  :rumor(_)      => "the gossip"
  :endearment(_) => "the poetry"
  :request(_)    => "the part about food"
}

fn added(edit pen: Pen, addition: Addition) -> Text {
  match addition {
    :look(_) => pen.vary([
      "Pip stood on his chair for a good look at the sender.",
      "Pip has been told that it's rude to stare, but not that it's rude to report.",
      "Pip delivered it at the top of his voice, with illustrations.",
      "Pip, who sees things from below, had noticed something.",
      "Pip was asked to say just that and nothing else.",
    ])
    :rumor(_) => pen.vary([
      "Dolores hated to be the one to say it, and said it.",
      "Dolores lowered her voice until it carried to the kitchens.",
      "Dolores never hands anything on without adding a little interest.",
      "Dolores thought it only right that she should know.",
    ])
    :endearment(_) => pen.vary([
      "Felix felt that the scene wanted something.",
      "Felix added a line left over from 'The Duke's Regret'.",
      "Felix gazed at the candle until he knew what she had really meant.",
      "Felix, who is paid by the word, could not leave it there.",
    ])
    :request(_) => pen.vary([
      "Barnaby attached a small matter of his own.",
      "Barnaby passed it on with his mouth full and his eye on her plate.",
      "Barnaby saw no reason for the trip to be wasted.",
      "Barnaby had finished his, and was thinking ahead.",
    ])
  }
}

fn idle(edit pen: Pen, guest: Guest) -> Text {
  match guest {
    :otto => pen.vary([
      "Otto got through the whole of it, and looked round for applause.",
      "Otto found nothing left in it to lose.",
    ])
    :lucian => pen.vary([
      "Lucian could not have put it better himself, and was a little hurt.",
      "Lucian inspected it for sharp edges and waved it through.",
    ])
    :ida => pen.vary([
      "Ida, now that it was nonsense, heard every word.",
      "Ida passed it on exactly, glad that someone was talking sense.",
      "Ida had no trouble with that one.",
    ])
    :prudence => pen.vary([
      "Prudence gave it verbatim, including the sniff.",
      "Prudence altered nothing. She never has.",
      "Prudence repeated it as if under oath.",
    ])
    else => "{guest.first_name} passed it on as it was."
  }
}

test "an aside names the guest who carried the message, and no other" (
  carrier: Guest,
  heard: message.Message,
  scene: Scene,
  is_worse: Bool,
  seed: Int,
) {
  var pen = Pen.new(seed)
  for _ in 0..6 {
    sentence = aside(edit pen, relay.retell(carrier, heard, scene), scene, is_worse)
    expect Guest.all.filter(guest => sentence.contains(guest.first_name)) == [carrier]
  }
}
