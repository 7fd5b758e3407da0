# Reviews

## 2027-01-06, at 0687d64
**No bug found.**

Tried, on the built program:
- 3,000 evenings with 0 to 10 guests, the aunts anywhere, seeds from the whole range and up to two
  `--swap`s. Half had a family, with names in many alphabets or borrowed from other parts. Each last
  line gave the same letter, and each picture parsed and agreed with its letter on whether there was
  peace. Hester's pair was always the first that brought peace when the swaps were run one by one, and
  when she named none, there was none.
- The main clause of the messages in 4,000 more letters, before and after Lucian, and two pictures of
  full tables in a browser, one with the longest names.
- Family files that are empty, cut at every byte, 16 MB long, given a line twice, or piped in from the
  program itself. Outputs through links and pipes, to a full disk, onto each other and onto the family
  file. Bad seatings, swaps and seeds.

For the owner to decide, most noticeable first:
1. **With a family, Hester's pair doesn't look alphabetical.** With `felix: Zed, he`, `otto: Adam, he`
   and `pip: Sam, he` in the file, `--seed 140 --family FILE adam sam zed` says "if Zed and Adam had
   changed places". The swap does bring peace, but the ticket has her write each pair in alphabetical
   order. This is the open question in NOTES.md.
2. **A name of two words loses its first, with no warning.** `otto: Mary Ann, she` is introduced as
   Mary Ann, and is then Ann, since "Mary" is taken for a title.
3. **Straight and curly apostrophes make different names.** With `otto: D’Arcy, he` in the file, typing
   `"D'Arcy"` gives `nobody called "D'Arcy" was invited`. A file may also invite both spellings, and
   the letter then has two people who look like one. So may Mary-Ann, with a plain hyphen and a
   non-breaking one.
4. **Some real names are refused as not being letters.** These are Persian and Sinhala ones that are
   spelled with an invisible joiner or non-joiner (U+200D, U+200C), and the Catalan Gal·la.
5. **A file whose lines end in a bare carriage return is read as one line.** If it begins with a
   comment, as README.md's does, the whole family is skipped with no warning.
   `# ours\rnell: Priya\raugusta: Jo\r` gives "Dearest Nell".
6. **`--guests` takes no notice of where the output goes.** `--guests --out FILE` prints the list, and
   saves nothing. `--family ours --guests >> ours` adds the list to the family file, which is then
   refused until those lines are deleted. A letter that's sent there is refused.

## 2027-01-06, again, at 98ee2f7
**No bug found.** This one looked where the review above didn't.

Tried, on the built program:
- 6,000 letters with 1 to 10 guests, read back from their words alone, some 134,000 handovers in all.
  Each addition came from the right guest, and what Otto, Lucian and Prudence were said to cut was what
  had gone. Aunts who heard and believed the same words always gave the same reply. A rumor or an
  endearment in a postscript was always the first that had reached that aunt.
- The same 6,000 with everyone renamed, and every guest's `he` or `she` reversed. No old name was left,
  and only names, titles and pronouns changed.
- Pictures in a browser: the aunts side by side at a table of twelve, and Hebrew and Arabic names.
- Options that are repeated, joined or missing a value. 19 awkward names for the family file, with the
  last line run by bash and dash. 24 runs saving to the same two files at once.
- Slips in a family file: UTF-16, two files joined, comments after a line, and markup in a title.

For the owner to decide, most noticeable first:
1. **An aunt who's written like a guest gets the pet name "she".** With `vivienne: Zoë, she` in the
   file, `--seed 9 --family FILE` has Augusta confess "I still make it every year, she." There's no
   warning, and neither `--guests` nor most letters show a pet name, so it's easily missed.
2. **Hester can thank a guest whom the evening was better without.** `--seed 4739 augusta felix prudence
   pip vivienne` is a feud in which Felix "did the most good". Leave him out, and it's peace. In
   `--seed 5489 augusta otto vivienne felix lucian juno`, Juno "did the most harm", but without her the
   peace becomes a feud. The first happened in 20 of the 6,000, and the second in 25. It's as NOTES.md
   says, since she judges by the same remarks, and not by the evening that there would have been.
3. **"Prudence altered nothing. She never has" can follow a change of hers.** In `--seed 1635 augusta
   prudence ida vivienne`, she has just "corrected the record". It follows a reading back or a striking
   out in 462 of the risked letters for seeds 0 to 1999. It's fair if it means the sender's own words.
4. **A run that fails can still replace the picture.** `--seed 3 --picture p.svg --out nodir/x` exits
   with 1 and saves no letter, but the old p.svg is gone.
5. **A description's own full stop is doubled.** `pip: Sam, he, is nine.` gives "Sam, who is nine..".
6. **The last line can lose a piped family, with no warning.** Pipe `nell: Priya` into `--seed 1 --family
   /dev/stdin`, and run its last line with empty input: it's "Dearest Nell". NOTES.md names this gap.
