# Notes

## Open questions about the spec
None.

## Rules that must always hold
1. A match is certain only if it holds under every dating that the clues allow, and no picture that
   could match is left out.
2. A picture's range is exactly the years that the clues allow it: no wider, and no narrower.
3. A clue is refused as contradictory only if no dating could satisfy it, and then always. The
   refusal names a chain of clues that it really conflicts with, and changes nothing.
4. Withdrawing a clue gives exactly the ranges that would exist had it never been entered.
5. The clues given with an answer are enough, by themselves, to give that answer.
6. A date search reads the index that rules out more, and finds the same pictures as reading
   every one would.
7. A change that was acknowledged is never lost, and one that was cut short is saved whole or not at
   all, whatever crashes and whoever else is using the album. Damage is reported, and never answered
   from.
8. An answer without some sources is the one that the album would give had their clues never been
   entered: nothing is called certain on their word, and no photo that could then match is left out.
9. Asking never changes the album.
10. Retracting a source removes all of its clues and no others, or, if it's cut short, none.
11. Running the same `date` or `link` command twice leaves the same clues and ranges as running it once.
12. A clue with different years, photos or note is never taken for a repeat.
13. A change to one album never harms another, be it a copy or a replacement. Whenever the folder is
    moved, deleted or replaced, a running change is saved whole in one album, or fails having saved nothing.
14. A batch that's refused saves nothing, and every clue that its reason cites by number is in the album.

## Other rules
- Two names are the same if they differ only in case, in spaces at either end, or in how an accent
  was typed. Case follows Unicode's default rules, so Straße is STRASSE, but Işık isn't IŞIK. A name
  can't be blank, and neither a name nor a note can have control characters or text direction marks.
- Sources follow the rules for names, and a source may share a photo's name. Each clue keeps the
  spelling that it was given.
- `add` is refused if it has a `--note` or a `--from` and no years. A batch's `--from` doesn't count.
- `sources` takes each source's order and spelling from its lowest-numbered standing clue. Clues with
  no source are counted last.
- `--without`, `clues --from` and `retract` refuse a source that has no standing clue. Naming a source
  twice in `--without` is the same as once.
- In a batch's rules for quoting, a letter or digit is one of any script, with any accents that follow it.
  A `$'…'` quotation opens at its `$`. Blanks after a CR aren't text.
- A batch's `withdraw` or `credit` of a clue that doesn't stand is refused with the number that was typed.
- In a batch, `credit` and `retract` see the earlier lines. The ranges that a `retract` moved are
  printed with the rest, once, at the end.
- A year or a number of years is a whole number of at most nine digits, and may be negative.
- In a link, `..5 after` sets no lower limit, so it allows "before" too. "Up to five years after" is
  `0..5`.
- A photo can't be linked to itself.
- A `date` or a `link` that repeats a standing clue adds nothing and uses no number. It succeeds, and
  prints `already have` and that clue. In a batch it sees the earlier lines, and the batch goes on.
- A repeat gives the same years to the same photo, or between the same two, whichever way round it's
  typed. It has exactly the same note, and an empty note is none. It has the same source, or none both
  times. A batch's `--from` counts, and a standing clue's source is the one that it has now.
- Twins that an album already has, or that `credit` makes, keep their own numbers. A further repeat
  prints the lowest-numbered.
- A withdrawn clue's number isn't used again. If the clue is entered again, it gets a new one.
- A refused clue is never stored. So it doesn't come back when what it conflicted with is withdrawn or
  retracted, or when a question does without that.
- "Before" means in an earlier year. Two photos that must share a year are certainly from the same
  year, and neither is listed as before the other.
- A photo with no dates is a possible match for every period.
- Certain matches are listed first, and then by earliest year, latest year and order of entry.
- A certain match cites just the clues that make it certain. A possible one cites those that set both
  ends of its range, or of its distance from the other photo. Where two chains are equally tight,
  which is cited can depend on the order in which clues were entered and withdrawn.
- No question waits for a change or holds one up, with or without `--without`. It answers from the
  last change that was saved. It doesn't sync, so it can show a change that hasn't been acknowledged,
  and that a power cut could still undo.
- An album is changed from one machine at a time.
- A command keeps to the folder that its path named when it began, wherever that's moved. So does a batch
  that's still waiting for its input. If the folder is deleted, or other files are copied over its own, a
  running change fails. But a copy over its files goes unnoticed if it comes just as the change is written.
- Very long chains may be slow: a search cites each match's whole chain unless it's given `--no-clues`,
  and a batch keeps every range exact after each line. Both can be quadratic in a chain's length.
- A hard-linked copy is a separate album. A change to an album that shares its tree first copies the whole
  tree, and fails if there's no room for that.
- If old space can't be reclaimed after a change, the change still succeeds, with a warning, and the
  next one tries again. A change first removes what such a try left, in case it filled the disk.
- In an album's folder, `head` and `tree.1`, `tree.2` and so on are the album's, and a tree that it
  isn't using may be removed. Files with other names are left alone. The folder may be a symbolic link,
  but those files may not, since they could then be another album's (exit 3).
