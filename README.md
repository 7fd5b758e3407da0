# Kindly Tell My Sister

Aunt Augusta and Aunt Vivienne aren't speaking, so everything they say at the wedding dinner is
passed along by the guests between them, and each guest alters it in character. This command plays
out the dinner and writes to the bride, who missed it:

> Augusta addressed Lucian, with very bright eyes. "Tell her she still overwaters Mother's jasmine."
>
> Lucian could find no equivalent for "overwater" in the language of diplomacy.
> *"She says you still water Mother's jasmine."*
>
> Otto kept hold of the subject, but not of what had been said about it.
> *"She asked about Mother's jasmine."*
>
> Pip, who sees things from below, had noticed something.
> *"She asked about Mother's jasmine, and she's nearly crying."*

Guests leave to dance after each course, until the sisters have to say something themselves. It ends
in peace, a truce or more feud.

## Running it
Build it with `stet build -o tmp/kindly`, and then:

    tmp/kindly                    # risk a seating
    tmp/kindly --guests           # who can be seated, and what they're like
    tmp/kindly --seed 8 lucian otto pip ida felix dolores                  # the evening above: peace
    tmp/kindly --seed 8 lucian otto pip ida felix dolores --swap otto pip  # the feud goes on
    tmp/kindly augusta ambrose juno vivienne pip --out letter.txt --picture table.svg

Names go clockwise round the table. If you leave the aunts out, they face each other. The seed
decides their moods, their grievances and which chairs empty first, so keep it the same to compare
two seatings. The last line of the output is the command that repeats that evening. `--picture` also
draws the table at each course, with the path of every message.

## What's checked
**Proved:**
- In an exchange, the remark and its reply are each handled by just the guests seated on their side,
  in order, and each guest works on what the one before passed on.
- A guest's change is recorded exactly when the message changes, and under that guest. Nothing is
  added to a message unless the one guest who would add it was on its route.
- When a message is delivered, all that changes in an aunt is that she has heard its last version.
  Her reply comes from her alone, and is on the subject as she heard it.
- Each dance empties at least one chair, and the sisters speak for themselves only when no guest is
  left.
- There's no peace if the sister who has the last word came in an unbending mood.

**Only tested:** that each exchange starts with the table and the aunts as the last one left them;
what each guest's habit does to the words; that the letter prints each version under the right name;
reading and swapping seats; that the mood depends on the seed alone; and the picture. So are the
odds. On a sample of risked seatings, each outcome comes at least one time in five, at least 95% of
swaps change what an aunt hears, and at least a quarter change the outcome.
