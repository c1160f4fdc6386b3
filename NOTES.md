# Notes

## Rules that must always hold
1. A match is certain only if it holds under every dating that the clues allow, and no photo that
   could match is left out.
2. A photo's range is exactly the years that the clues allow it: no wider, and no narrower.
3. A clue is refused as contradictory only if no dating could satisfy it, and then always. The
   refusal names a chain of clues that it really conflicts with, and changes nothing. The clue isn't
   stored, so it doesn't come back when that chain is taken away.
4. Taking clues away gives exactly the ranges and answers that there would be had they never been
   entered, so nothing stays certain on their word. `withdraw` takes away one clue. `retract` takes away
   all of a source's clues and no others, and `--without` does the same for one answer.
5. The clues given with an answer are enough, by themselves, to give that answer.
6. A date search reads the index that rules out more, and finds the same photos as reading every one
   would.
7. A change that was acknowledged is never lost, and one that was cut short is saved whole or not at
   all, whatever crashes and whoever else is using the album. Damage is reported, and never answered
   from.
8. Asking never changes the album.
9. A `date` or a `link` that repeats a standing clue adds nothing and uses no number, so running it
   twice is the same as once. It succeeds, even in a batch, and prints `already have` and the
   lowest-numbered clue that it repeats. No other clue is ever taken for a repeat. A repeat has:
   - the same years for the same photo, or between the same two, whichever way round it's typed
   - exactly the same note, where an empty note is none
   - the same source, or none both times. A batch's `--from` counts, and a standing clue's source is
     the one that it has now.
10. A change to one album never harms another, be it a copy or a replacement. Whenever the folder is
    moved, deleted or replaced, a running change is saved whole in the album that it began on, or fails
    having saved nothing.
11. A batch that's refused saves nothing, and every clue that its reason cites by number is in the album.

## Other rules
### Names and sources
- Two names are the same if they differ only in case, by Unicode's default rules (so Straße is STRASSE),
  in spaces at either end, or in how an accent was typed. A name can't be blank, and neither a name nor
  a note can have control characters or text direction marks.
- Sources follow the rules for names, and a source may share a photo's name. Each clue keeps the
  spelling that it was given.
- `sources` takes each source's order and spelling from its lowest-numbered standing clue. Clues with
  no source are counted last.
- `clues --from` and `retract` refuse a source that has no standing clue, as `--without` does. Naming a
  source twice in `--without` is the same as once.

### Clues
- A year or a number of years is a whole number of at most nine digits, and may be negative.
- In a link, `..5 after` sets no lower limit, so it allows "before" too. "Up to five years after" is
  `0..5`.
- A photo can't be linked to itself.
- `add` is refused if it has a `--note` or a `--from` and no years. A batch's `--from` doesn't count.
- A clue keeps its number, and a withdrawn clue's number isn't used again. If the clue is entered again,
  it gets a new one.

### Batches
- Each line sees the earlier ones. The ranges that moved are printed once, at the end.
- In the rules for quoting, a letter or digit is one of any script, with any accents that follow it.
  A `$'…'` quotation opens at its `$`. Blanks after a CR aren't text.
- A `withdraw` or a `credit` of a clue that doesn't stand is refused with the number that was typed.

### Answers
- "Before" means in an earlier year. Two photos that must share a year are certainly from the same
  year, and neither is listed as before the other.
- A photo with no dates is a possible match for every period.
- Certain matches are listed first, and then by earliest year, latest year and order of entry.
- A certain match cites just the clues that make it certain. A possible one cites those that set both
  ends of its range, or of its distance from the other photo. Where two chains are equally tight,
  which is cited can depend on the order in which clues were entered and withdrawn.
- A question answers from the last change that was saved. It doesn't sync, so it can show a change that
  hasn't been acknowledged, and that a power cut could still undo.

### The album's folder
- Every command keeps to the folder that its path named when it began, wherever that's moved. So does a
  batch that's still waiting for its input. If the folder is deleted, or other files are copied over its
  own, a running change fails.
- A change to a hard-linked album fails if there's no room to copy its tree.
- If old space can't be reclaimed after a change, the change still succeeds, with a warning, and the
  next one tries again. A change first removes what such a try left, in case it filled the disk.
- In an album's folder, `head` and `tree.1`, `tree.2` and so on are the album's, and a tree that it
  isn't using may be removed. Files with other names are left alone. The folder may be a symbolic link,
  but those files may not, since they could then be another album's (exit 3).
