# Notes

## Open questions about the spec
- **Does a refused clue come back when the clue that it conflicted with is withdrawn?** "Had it never
  been entered" could be read that way. Here a refused clue is never stored, so it has to be entered
  again.
- **Which of two pictures from the same year came first?** A dating gives each picture a whole year,
  so "before" means "in an earlier year". Two pictures that must share a year are reported as
  certainly from the same year, and neither is listed as before the other.
- **Should a question make sure that what it shows is durable?** A change that fails or is killed at its
  very last step can show in answers, and then be undone by a power cut. Here questions write nothing,
  so they work on a failing or read-only disk. The alternative is for each to sync the folder first.
- **Will cousins change one album from several machines?** Here they take turns by a lock on the folder,
  which on a network drive may only hold within one machine, so a change could be lost. The alternative
  is a lock file that every user has to be able to write.
- **How large must albums get?** A search cites each match's whole chain, so its output is quadratic in a
  chain's length, unless it's given `--no-clues`. The alternative is to cite a clue and the photo that
  it comes from. A batch can take quadratic time too, since it keeps every range exact after each line.

## Rules that must always hold
1. A match is certain only if it holds under every dating that the clues allow, and no picture that
   could match is left out.
2. A picture's range is exactly the years that the clues allow it: no wider, and no narrower.
3. A clue is refused as contradictory only if no dating could satisfy it, and then always. The
   refusal names a chain of clues that it really conflicts with, and changes nothing.
4. Withdrawing a clue gives exactly the ranges that would exist had it never been entered.
5. The clues given with an answer are enough, by themselves, to give that answer.
6. A date search reads the index that rules out more, and finds the same pictures as reading
   every one would.
7. A change that was acknowledged is never lost, and one that was cut short is saved whole or not at
   all, whatever crashes and whoever else is using the album. Damage is reported, and never answered
   from.

## Other rules
- Two names are the same if they differ only in case, in spaces at either end, or in how an accent
  was typed. Case follows Unicode's default rules, so Straße is STRASSE, but Işık isn't IŞIK. A name
  can't be blank, and neither a name nor a note can have control characters or text direction marks.
- A year or a number of years is a whole number of at most nine digits, and may be negative.
- In a link, `..5 after` sets no lower limit, so it allows "before" too. "Up to five years after" is
  `0..5`.
- A photo can't be linked to itself.
- A clue that repeats another is kept too, so two cousins' clues can be withdrawn separately. A
  withdrawn clue's number isn't used again.
- A photo with no dates is a possible match for every period.
- Certain matches are listed first, and then by earliest year, latest year and order of entry.
- A certain match cites just the clues that make it certain. A possible one cites those that set both
  ends of its range, or of its distance from the other photo. Where two chains are equally tight,
  which is cited can depend on the order in which clues were entered and withdrawn.
- If old space can't be reclaimed after a change, the change still succeeds, with a warning, and the
  next one tries again. A change first removes what such a try left, in case it filled the disk.
- In an album's folder, `head` and `tree.1`, `tree.2` and so on are the album's, and a tree that it
  isn't using may be removed. Files with other names are left alone.
