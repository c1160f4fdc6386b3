# Reviews

## 2027-01-07, of 358ca8a
Three bugs, of which two lose data. I found no wrong range, verdict or citation.

### Bugs, worst first
**1. If an album is replaced while a change is running, that change destroys the replacement.**
Here a cousin's later copy is put in place during a load that takes a few seconds.

```sh
circa a init; circa a add wedding 1950
cp -r a b; circa b add picnic 1960
seq 300000 | sed 's/.*/add scan& 1950/' | circa a batch > /dev/null &
sleep 1; mv a old; mv b a
circa a add harbour 1941    # succeeds at once
wait
circa a show picnic; circa a show harbour; circa a verify
```

- Right: picnic and harbour are still there, since rule 7 says that an acknowledged change is never
  lost, "whoever else is using the album". The batch could go to `old`, follow them, or fail.
- Seen: the batch exits 0 with no warning. Both `show`s say that there's no such photo, and `verify`
  passes, with 300,001 photos. Neither photo is in `old`.
- Starting over during the batch, with `rm -r a; circa a init; circa a add wedding 1950`, loses the
  new wedding just as silently.
- An unrelated album is left unreadable. I ran the batch on `cur`, a symbolic link to `a`, and then
  `ln -sfn b cur`, where `b` had 1,000 photos. The batch exited 3, b/tree.1 had been cut from 175,433
  bytes to 4,096, and `circa b list` reported damage. Swapping the folders by `mv` does the same.

**2. Changing a hard-linked copy of an album destroys the original.** `cp -al` makes such copies,
and so do tools that merge duplicate files.

```sh
circa a init; circa a add wedding 1950
cp -al a b
circa a add picnic 1960
circa b add harbour 1941
circa a list
```

- Right: `a` lists wedding and picnic (rule 7). The change to `b` should leave `a` alone, or be refused.
- Seen: both `add`s exit 0 with no warning. Then `list` and `show` on `a` exit 3, with "a/tree.1 can't
  be read at byte 4096". Picnic is no longer in the file.

**3. A batch that withdraws one photo's links in order takes minutes, and in reverse under a second.**

```sh
circa a init
awk 'BEGIN { print "add wedding"; for (i = 1; i <= 20000; i++)
  print "add p" i " 1950..1955\nlink p" i " 0 after wedding --from Tom" }' | circa a batch > /dev/null
seq 2 2 40000 | sed 's/^/withdraw /' | circa a batch > /dev/null
```

- Right: about a second. Only the wedding's range rests on these links, so this isn't quite the slow
  case in README.md, where many ranges rest on a clue. The same lines in reverse take 0.3 s, and
  `retract Tom` takes 0.1 s.
- Seen: 102 s, during which no one else can change the album. 5,000 links take 7 s and 10,000 take
  31 s, and I stopped 40,000 after 170 s.

### Known gaps that could hurt, for the owner to decide
- **Twins can still be made.** `add w 1950`, `date w 1950 --from May` and `credit 1 May` leave two
  identical clues, with no warning. `withdraw 1` then moves no range, which is the ticket's complaint.
  NOTES.md's open question is about the second of those commands.
- **A batch quotes as a shell does, so it can silently drop what was typed.** `add scan #4 1950` adds an
  undated "scan", and `date w 1950 --note box #3 --from Tom` loses its source. `add May's 1950 --note Tom's`
  adds an undated photo named "Mays 1950 --note Toms". README.md doesn't say that `#` starts a comment.
- **A search on a long chain is quadratic.** With 20,000 photos, each `0.. after` the last, `during`
  takes 37 s and prints 1.2 GB. With `--no-clues` it takes 0.4 s.
- **So is a batch that keeps shifting a group.** 1,000 ever tighter links between two undated groups of
  20,000 photos take 18 s, and move no range.

### Tried, and found right
- About 1,200 random histories of up to 14 photos, through the built program, against an independent
  shortest-path model. They had every kind of change, batches, repeats, refusals and their chains, the
  searches and the clues that they cite, `order`, `--without` and `verify`.
- 600 flipped bits and cut files, each with six questions: the answer was right, or the exit code was 3.
- 1,500 changes, six at a time, some killed by signals, across 18 reclaims: none that was acknowledged
  was lost.
- Odd names and years, CR LF, a byte order mark, full and closed output, slow input, a long wait for the
  lock, one album inside another, and piping `list` into `batch`.

I didn't try power cuts, a full disk under the album, several user accounts or a network drive.

## 2027-01-07, of 1342cd6
A second review of the same code, which looked where the first didn't. I found no new bug. The three
above are still open.

### Known gaps that could hurt, for the owner to decide
- **A batch's clue numbers can point at the wrong clue.** In an album whose only clue is `date w 1950`,
  take the batch `date w 1950`, `date p 1960`, `date q 1970`, `credit 3 Tom`. The repeat uses no number,
  so Tom is credited with q's date and not p's. Also, a refused batch's chain gives numbers to the batch's
  own unsaved clues, and doesn't mark them. Later clues take those numbers, so withdrawing the clue that
  the refusal named removes an unrelated one.
- **A second `--from` silently replaces the first,** though `--without` adds up.
  `date w 1950 --from May --from Tom` records only Tom, so `retract Tom` loses May's word too. And
  `clues --from Mae --from Tom` passes over the typo.
- **Losing the small `head` file loses the whole album.** The damage is reported, but no command gets
  anything back from the intact tree. `stet doc io.save` says that on FAT or exFAT, as on most USB sticks,
  a power cut during a save can lose that file. I removed it by hand. README.md doesn't warn of such disks.
- **A Turkish source in capitals is another source.** After `date w 1950..1955 --from Işık` and
  `date w 1951 --from IŞIK`, `list --without Işık` still dates w to 1951.
- **Two more ways for a batch to drop text, with exit 0.** `add scans\1950\a.jpg` adds "scans1950a.jpg".
  A file whose lines end in CR alone, and whose first is a `#` comment, adds nothing and prints nothing.

### Tried, and found right
- About 2,000 runs of a batch, a retraction with a reclaim, and a question, in each of which `strace`
  failed one file call or killed the program there. The faults included a full disk, I/O errors, stale
  handles and no locks. The change was always whole or absent, exit 0 meant saved, and the next one worked.
- 30 histories of 30 batches, with thousands of photos, names and notes longer than a tree's node, mass
  removals and reclaims, against an independent model. I compared ranges, moved ranges, the searches'
  matches and order, the counts of `during --plan`, and `--without`. Six ran on the release build.
- Albums written by the programs of 2496d93, 51b6a3a and 1922257, and then changed by old and new in turn.
- README.md's times and memory for a million photos. A photo with 1.5 million clues, a 200 MB note, and
  loads of a dozen other shapes. Looking for repeats added a fifth at most to a load of distinct clues.
- 60 writers at once: none of 2,400 changes was lost, and none took a second.
- Names and values that look like options, odd paths, `..` after a symbolic link, an album's files as
  symbolic links, a backup copied over an idle album, a limit on file size, and non-blocking pipes.
- A change and a reclaim under `umask 077`, run as root, keep the files' owner, group and mode.

I didn't try a real power cut, a second user's account, or a real network or FAT drive.
