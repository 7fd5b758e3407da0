# Reviews

## 2027-01-06, at 0687d64
**No bug found.**

Tried, on the built program:
- 3,000 evenings with 0 to 10 guests, the aunts anywhere, seeds from the whole range and up to two
  `--swap`s. Half had a family, with names in many alphabets or borrowed from other parts. Each last
  line gave the same letter, and each picture parsed and agreed with its letter on whether there was
  peace. Hester's pair was always the first that brought peace when the swaps were run one by one, and
  when she named none, there was none.
- The main clause of the messages in 4,000 more letters, before and after Lucian, and two pictures of
  full tables in a browser, one with the longest names.
- Family files that are empty, cut at every byte, 16 MB long, given a line twice, or piped in from the
  program itself. Outputs through links and pipes, to a full disk, onto each other and onto the family
  file. Bad seatings, swaps and seeds.

For the owner to decide, most noticeable first:
1. **With a family, Hester's pair doesn't look alphabetical.** With `felix: Zed, he`, `otto: Adam, he`
   and `pip: Sam, he` in the file, `--seed 140 --family FILE adam sam zed` says "if Zed and Adam had
   changed places". The swap does bring peace, but the ticket has her write each pair in alphabetical
   order. This is the open question in NOTES.md.
2. **A name of two words loses its first, with no warning.** `otto: Mary Ann, she` is introduced as
   Mary Ann, and is then Ann, since "Mary" is taken for a title.
3. **Straight and curly apostrophes make different names.** With `otto: D’Arcy, he` in the file, typing
   `"D'Arcy"` gives `nobody called "D'Arcy" was invited`. A file may also invite both spellings, and
   the letter then has two people who look like one. So may Mary-Ann, with a plain hyphen and a
   non-breaking one.
4. **Some real names are refused as not being letters.** These are Persian and Sinhala ones that are
   spelled with an invisible joiner or non-joiner (U+200D, U+200C), and the Catalan Gal·la.
5. **A file whose lines end in a bare carriage return is read as one line.** If it begins with a
   comment, as README.md's does, the whole family is skipped with no warning.
   `# ours\rnell: Priya\raugusta: Jo\r` gives "Dearest Nell".
6. **`--guests` takes no notice of where the output goes.** `--guests --out FILE` prints the list, and
   saves nothing. `--family ours --guests >> ours` adds the list to the family file, which is then
   refused until those lines are deleted. A letter that's sent there is refused.
