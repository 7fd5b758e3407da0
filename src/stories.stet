// The story behind each grievance, as the chronicler tells it to the bride.
import ./family { Family }
import ./history { Topic }

pub fn story(topic: Topic, family: Family) -> Text {
  (augusta, vivienne) = (family.aunt_name(:augusta), family.aunt_name(:vivienne))
  match topic {
    :jasmine => """
      {vivienne} carried the jasmine out of your grandmother's porch on the day of the funeral,
      while {augusta} was seeing to the sandwiches. It stands in her front window, which {augusta}
      has no reason to walk past, and does.
      """
    :morris => """
      Your grandfather's Morris went off the end of the slipway on Regatta Day, with {vivienne} at
      the wheel. {augusta}, who was nineteen, told him she had been driving it herself, and has been
      waiting to be thanked ever since.
      """
    :postcard => """
      All through your grandmother's last winter {augusta} did the nights, and {vivienne} was on
      tour. She sent one postcard. It had a tram on it, and said that the weather was mixed.
      """
    :trifle => """
      The trifle was your great-grandmother's, and was never written down until {vivienne} gave it
      to a magazine, as "{vivienne}'s Naughty Noel". She had changed the sherry. It won a prize.
      """
    :piano => """
      They learned duets on that piano, {augusta} at the bottom, counting, and {vivienne} at the
      top, not. When the house was cleared {augusta} sold it, and {vivienne} found out by hearing it
      through the wall of a public house.
      """
    :sailor => """
      His name was Anders. He came to the house one Sunday with a ring, {augusta} answered the door,
      and he sailed on the Monday. What passed on the step has never been established.
      """
    :matinee => """
      {vivienne} understudied for six years and went on once, at a Wednesday matinee in Harrogate.
      She had sent {augusta} a ticket for the front row. After the interval it was the only empty
      seat in the house.
      """
    :locket => """
      The locket was promised to {vivienne} and left to {augusta}, by an old lady who enjoyed that
      sort of thing. {augusta} wears it on all occasions when {vivienne} is likely to be present.
      Nobody has ever seen it open.
      """
  }
}
