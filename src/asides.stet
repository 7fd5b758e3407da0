// The chronicler's sentence on what each guest did to a message. Every one names the guest.
import ./cast { Guest }
import ./family { Player }
import ./message { Addition }
import ./pen { Pen }
import ./relay { Change, Hop, Scene }

// `is_worse` says whether the listener would take this guest's version less warmly than the one
// that the guest was handed.
pub fn aside(edit pen: Pen, hop: Hop, scene: Scene, is_worse: Bool) -> Text {
  player = pen.family.player(hop.guest)
  if hop.change is some(change) {
    changed(edit pen, player, change, scene, is_worse)
  } else {
    idle(edit pen, player, hop.guest)
  }
}

// A judgment goes in a phrase's blank, so that the pen counts both forms as one phrase.
fn changed(edit pen: Pen, player: Player, change: Change, scene: Scene, is_worse: Bool) -> Text {
  (name, pronouns) = (player.name, player.pronouns)
  match change {
    :lost_addition(addition) => pen.vary(
      [
        "{name} set off well, but never got as far as %.",
        "{name} had % on the tip of {pronouns.their} tongue, where it remains.",
        "{name} said there was something else as well, and it would come to {pronouns.them}. It was %.",
        "{name} stopped to look for {pronouns.their} napkin, and that was the end of %.",
      ],
      gist_of(addition),
    )
    :lost_ending => pen.vary([
      "{name} got as far as the comma, and felt {pronouns.they} had done enough.",
      "{name} was offered more wine halfway through, and the ending went.",
      "{name} lost the ending, and patted {pronouns.their} pockets for it.",
      "{name} paused for breath, and was reminded of a man {pronouns.they} knew in Leeds.",
    ])
    :lost_thread => pen.vary([
      "{name}, with no ending to lose, lost the middle, and supposed it had been a question.",
      "{name} kept hold of the subject, but not of what had been said about it.",
      "{name} began it three times and settled for the general idea.",
    ])
    :dropped_word => pen.vary(
      [
        "{name} let the word \"%\" slide quietly under the table.",
        "{name} felt that \"%\" did not reflect the sender's true position.",
        "{name} once stopped a war with a cough, and {pronouns.they} coughed now, just at \"%\".",
        "{name} held \"%\" back for further consultation.",
        "{name} could find no equivalent for \"%\" in the language of diplomacy.",
        "{name} removed \"%\" as one would a fishbone, behind {pronouns.their} hand.",
      ],
      scene.remark.line().worst,
    )
    :dropped_rumor => pen.vary([
      "{name} declined to repeat unconfirmed reports.",
      "{name} knew an unreliable source when {pronouns.they} sat near one.",
    ])
    :made_inquiry => pen.vary([
      "{name} thought this would go down better as a polite inquiry.",
      "{name} shut {pronouns.their} eyes briefly, and redrafted.",
    ])
    :added(addition) => added(edit pen, player, addition)
    :misheard => pen.vary([
      "{name} said there was no need to shout, {pronouns.they} had heard perfectly.",
      "{name} thought it an odd thing to bring up, but passed it on.",
      "{name} had it repeated twice, and got it wrong with confidence.",
      "{name} took it in {pronouns.their} bad ear. (The other is {pronouns.their} worse ear.)",
    ])
    :pardoned => pen.vary(
      [
        "{name} saw at once what a Christian must mean by this.",
        "{name} looked for the good in it, and I am afraid {pronouns.they} found some.",
        "{name} put {pronouns.their} fingertips together and %.",
      ],
      if is_worse { "made it very much worse" } else { "pronounced absolution" },
    )
    :apologized => pen.vary([
      "{name} knows a contrite heart when {pronouns.they} hears one, and often when {pronouns.they} doesn't.",
      "{name} rendered it into the language of the Prayer Book.",
      "{name} received it as a confession, from habit.",
      "{name} bowed {pronouns.their} head, and gave what {pronouns.they} felt to be the spirit of it.",
    ])
    :read_back => pen.vary(
      [
        "{name} said that was not what the witness said, and read it back.",
        "{name} had taken down the original on the menu%.",
        "{name} turned back a page and corrected the record.",
        "{name}, who can hear a whisper across the Old Bailey, put it all back.",
      ],
      if is_worse { ", more's the pity" } else { "" },
    )
    :struck_hearsay => pen.vary([
      "{name} struck out the rest as hearsay.",
      "{name} ruled that the additions were not evidence.",
    ])
    :missed_start => pen.vary([
      "{name} got one earphone out in time for the end.",
      "{name}, under the tablecloth, was texting someone about how bored {pronouns.they} was.",
      "{name} sighed from the soles of {pronouns.their} boots, and summarised.",
      "{name} had not realised that {pronouns.they} was being spoken to.",
    ])
  }
}

table gist_of(addition: Addition) -> Str {
  :look(_)       => "the part about how she looked"
  :rumor(_)      => "the gossip"
  :endearment(_) => "the poetry"
  :request(_)    => "the part about food"
}

// Here a plain "she" or "her" is an aunt.
fn added(edit pen: Pen, player: Player, addition: Addition) -> Text {
  (name, pronouns) = (player.name, player.pronouns)
  match addition {
    :look(_) => pen.vary([
      "{name} stood on {pronouns.their} chair for a good look at the sender.",
      "{name} has been told that it's rude to stare, but not that it's rude to report.",
      "{name} delivered it at the top of {pronouns.their} voice, with illustrations.",
      "{name}, who sees things from below, had noticed something.",
      "{name} was asked to say just that and nothing else.",
    ])
    :rumor(_) => pen.vary([
      "{name} hated to be the one to say it, and said it.",
      "{name} lowered {pronouns.their} voice until it carried to the kitchens.",
      "{name} never hands anything on without adding a little interest.",
      "{name} thought it only right that she should know.",
    ])
    :endearment(_) => pen.vary([
      "{name} felt that the scene wanted something.",
      "{name} added a line left over from 'The Duke's Regret'.",
      "{name} gazed at the candle until {pronouns.they} knew what she had really meant.",
      "{name}, who is paid by the word, could not leave it there.",
    ])
    :request(_) => pen.vary([
      "{name} attached a small matter of {pronouns.their} own.",
      "{name} passed it on with {pronouns.their} mouth full and {pronouns.their} eye on her plate.",
      "{name} saw no reason for the trip to be wasted.",
      "{name} had finished {pronouns.theirs}, and was thinking ahead.",
    ])
  }
}

fn idle(edit pen: Pen, player: Player, guest: Guest) -> Text {
  (name, pronouns) = (player.name, player.pronouns)
  match guest {
    :otto => pen.vary([
      "{name} got through the whole of it, and looked round for applause.",
      "{name} found nothing left in it to lose.",
    ])
    :lucian => pen.vary([
      "{name} could not have put it better {pronouns.themself}, and was a little hurt.",
      "{name} inspected it for sharp edges and waved it through.",
    ])
    :ida => pen.vary([
      "{name}, now that it was nonsense, heard every word.",
      "{name} passed it on exactly, glad that someone was talking sense.",
      "{name} had no trouble with that one.",
    ])
    :prudence => pen.vary([
      "{name} gave it verbatim, including the sniff.",
      "{name} altered nothing. It agreed with {pronouns.their} notes.",
      "{name} repeated it as if under oath.",
    ])
    :pip | :dolores | :felix | :ambrose | :juno | :barnaby =>
      panic("relay.carry proves that these six always find something to change")
  }
}
