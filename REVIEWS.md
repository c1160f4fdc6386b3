# Reviews

## 2027-01-07, of 358ca8a
Three bugs, of which two lose data. I found no wrong range, verdict or citation.

### Bugs, worst first
**1. If an album is replaced while a change is running, that change destroys the replacement.**
Here a cousin's later copy is put in place during a load that takes a few seconds.

```sh
circa a init; circa a add wedding 1950
cp -r a b; circa b add picnic 1960
seq 300000 | sed 's/.*/add scan& 1950/' | circa a batch > /dev/null &
sleep 1; mv a old; mv b a
circa a add harbour 1941    # succeeds at once
wait
circa a show picnic; circa a show harbour; circa a verify
```

- Right: picnic and harbour are still there, since rule 7 says that an acknowledged change is never
  lost, "whoever else is using the album". The batch could go to `old`, follow them, or fail.
- Seen: the batch exits 0 with no warning. Both `show`s say that there's no such photo, and `verify`
  passes, with 300,001 photos. Neither photo is in `old`.
- Starting over during the batch, with `rm -r a; circa a init; circa a add wedding 1950`, loses the
  new wedding just as silently.
- An unrelated album is left unreadable. I ran the batch on `cur`, a symbolic link to `a`, and then
  `ln -sfn b cur`, where `b` had 1,000 photos. The batch exited 3, b/tree.1 had been cut from 175,433
  bytes to 4,096, and `circa b list` reported damage. Swapping the folders by `mv` does the same.

**2. Changing a hard-linked copy of an album destroys the original.** `cp -al` makes such copies,
and so do tools that merge duplicate files.

```sh
circa a init; circa a add wedding 1950
cp -al a b
circa a add picnic 1960
circa b add harbour 1941
circa a list
```

- Right: `a` lists wedding and picnic (rule 7). The change to `b` should leave `a` alone, or be refused.
- Seen: both `add`s exit 0 with no warning. Then `list` and `show` on `a` exit 3, with "a/tree.1 can't
  be read at byte 4096". Picnic is no longer in the file.

**3. A batch that withdraws one photo's links in order takes minutes, and in reverse under a second.**

```sh
circa a init
awk 'BEGIN { print "add wedding"; for (i = 1; i <= 20000; i++)
  print "add p" i " 1950..1955\nlink p" i " 0 after wedding --from Tom" }' | circa a batch > /dev/null
seq 2 2 40000 | sed 's/^/withdraw /' | circa a batch > /dev/null
```

- Right: about a second. Only the wedding's range rests on these links, so this isn't quite the slow
  case in README.md, where many ranges rest on a clue. The same lines in reverse take 0.3 s, and
  `retract Tom` takes 0.1 s.
- Seen: 102 s, during which no one else can change the album. 5,000 links take 7 s and 10,000 take
  31 s, and I stopped 40,000 after 170 s.

### Known gaps that could hurt, for the owner to decide
- **Twins can still be made.** `add w 1950`, `date w 1950 --from May` and `credit 1 May` leave two
  identical clues, with no warning. `withdraw 1` then moves no range, which is the ticket's complaint.
  NOTES.md's open question is about the second of those commands.
- **A batch quotes as a shell does, so it can silently drop what was typed.** `add scan #4 1950` adds an
  undated "scan", and `date w 1950 --note box #3 --from Tom` loses its source. `add May's 1950 --note Tom's`
  adds an undated photo named "Mays 1950 --note Toms". README.md doesn't say that `#` starts a comment.
- **A search on a long chain is quadratic.** With 20,000 photos, each `0.. after` the last, `during`
  takes 37 s and prints 1.2 GB. With `--no-clues` it takes 0.4 s.
- **So is a batch that keeps shifting a group.** 1,000 ever tighter links between two undated groups of
  20,000 photos take 18 s, and move no range.

### Tried, and found right
- About 1,200 random histories of up to 14 photos, through the built program, against an independent
  shortest-path model. They had every kind of change, batches, repeats, refusals and their chains, the
  searches and the clues that they cite, `order`, `--without` and `verify`.
- 600 flipped bits and cut files, each with six questions: the answer was right, or the exit code was 3.
- 1,500 changes, six at a time, some killed by signals, across 18 reclaims: none that was acknowledged
  was lost.
- Odd names and years, CR LF, a byte order mark, full and closed output, slow input, a long wait for the
  lock, one album inside another, and piping `list` into `batch`.

I didn't try power cuts, a full disk under the album, several user accounts or a network drive.
