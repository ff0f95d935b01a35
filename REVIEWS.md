# Reviews

## 2027-01-08, at 691b027

One bug, and four things for the owner to decide.

### Bug: a waiting change destroys a store that has replaced its own

    famtree live init
    echo '(Samoan,Tongan)Good;' | famtree live add -
    cp -r live backup
    seq -s, 200000 | sed 's/.*/(&)Big;/' | famtree live add -
    famtree live print | sleep 2 & sleep 0.5      # a slow reader, such as a pager
    famtree live change rename 2 X & sleep 0.5    # waits for that reader
    rm -r live; mv backup live                    # restore the backup
    famtree live print                            # (Samoan,Tongan)Good;
    wait
    famtree live print

**The right answer** is `(Samoan,Tongan)Good;` again, with the rename failing, since the restored store has no tree 2. A change may fail, or be made to the store that's there now, but it mustn't harm trees that it never read. Rule 3 in NOTES.md also says that a change that was reported as done is never lost.

**What it did.** The rename warned that "the change is saved, but stays in the journal", printed `renamed 2:200001` and exited 0. The last `print` exited 3 with "the store is damaged: page 310 is missing". Removing `live/journal` at that point brings the trees back. But the next change, even though it fails, makes the damage permanent: the journal is gone, and `print` and `check` say "page 310 has the wrong checksum". Replacing only `live/pages` by `mv` ends the same way.

With small stores the trees are lost, and no damage is ever reported:

    famtree small init
    echo '(A,B)Old;' | famtree small add -
    flock -s small/pages sleep 2 & sleep 0.5      # stands in for a slow reader
    famtree small change swap 1/A 1/B & sleep 0.5
    rm -r small; famtree small init
    echo '(Samoan,Tongan)New; (Fijian,Rotuman)Central;' | famtree small add -
    wait
    famtree small print

It should print the two trees that `add` reported as added. It printed just `(B,A)Old;`, from the deleted store, and `check` passed.

No harm came from renaming the old folder aside in place of removing it, from repointing a link to it, or from replacing the store under a batch that was already running.

### For the owner to decide

1. **Should a journal be refused by a page file that it wasn't written for?** Leave a journal waiting, as a kill or a full disk does, and restore an older backup with `cp backup/* live/`. The backup has no journal, so the newer one stays. The restored store is reported as damaged, and the next change copies the journal over it for good. NOTES.md says how to take a backup, but not that restoring one needs an empty folder.
2. **Should a group that has lost its last child count as a language?** NOTES.md says that it does. In `((Samoan,(Tongan)Tongic)N,Fijian);`, after `change move 1/Tongan after 1/Samoan`, `support Samoan Tongan` drops from 100% to 0%, and the consensus lists Tongic among the languages. Nothing warns of it.
3. **Should new readers queue behind a waiting change?** With six loops running a `consensus` of 0.05 s each, a rename waited 29 s, which was until the loops stopped.
4. **Is a batch that goes by names fast enough?** Each `1/NAME` reads the whole tree, as NOTES.md says. In a tree of 100,000 languages, 2,000 renames took 2.2 s by name and 0.2 s by number. At that rate, renaming them all takes about two minutes.

### Tried, with nothing found

- About 2,300 random changes of every kind, alone and as batch lines, against a separate model, on trees of up to 12,000 leaves. Each was followed by `print`, `check`, `show` and `find`. Names were empty, longer than a page, or full of quotes, punctuation and odd Unicode.
- `support`, `consensus` and `distance` on about 24,000 random forests, against plain counting of sets, with ties, `--min`, ranges, unnamed leaves and single children.
- The comparisons on 20,000 ladder-shaped trees of 1,200 languages, and on three of 100,000: at most 8 s and 76 MB. A swap of a 200 MB name read 12 pages.
- 1,000 flipped bits and files cut short, with and without a waiting journal. Each command gave the right answer or exit 3.
- Eight callers adding, swapping and checking at once; a copy out of the journal that fails; closed or full standard streams; a store reached through a link, inside another, or fed to itself.
- Names that look like options, comments and quotes in batches, and Newick with comments, lengths and mistakes.

## 2027-01-08, second review, at aeb09f9

Two more ways to lose trees by replacing a store that's in use, and three things for the owner to decide. The review above found no harm in repointing a link, in renaming the old folder aside, or in replacing a store under a change that's already running. Each does harm if the new store is changed at the same time. README.md warns against all of this, but nothing stops it.

Both bugs use this file, and each happened in every one of at least three runs. The `until` loops only pick the moment at which the first `add` has committed.

    yes "($(seq -s, 1200));" | head -n 20000 > big.nwk

### Bug 1: after a link is repointed, the new store's trees are silently replaced

    famtree v1 init; ln -s v1 live
    famtree v2 init; echo '(Samoan,Tongan)Good;' | famtree v2 add -
    flock -s v1/pages sleep 1 & sleep 0.3     # stands in for a slow reader
    famtree live add big.nwk & sleep 0.3      # waits for that reader
    ln -sfn v2 live
    until [ -e live/journal ]; do :; done
    famtree live change rename 1 Better
    wait
    famtree live find Samoan

**The right answer** is `renamed 1:3`, and then `1:1`. Whichever store the `add` goes to, nothing deleted v2's tree, and rule 3 in NOTES.md says that a change that was reported as done is never lost.

**What it did.** It printed `renamed 1:1201`, and `find` printed nothing. v2's own tree was gone, and both stores had the 20,000 added trees. Nothing was killed or removed, no warning was printed, and `check` passed. With two plain folders, `mv live v1; mv v2 live` in place of the link ends the same way.

### Bug 2: after a folder is renamed aside, a kill damages it, and a failed `add` is made

    famtree live init; echo '(Fijian,Rotuman)Old;' | famtree live add -
    famtree live add big.nwk & first=$!; sleep 0.5    # running, not waiting
    mv live old; famtree live init
    famtree live add big.nwk & second=$!
    until [ -e live/journal ]; do :; done; sleep 0.05
    kill $first
    wait $second; echo $?
    famtree old print 1; famtree live check

**The right answer** is `(Fijian,Rotuman)Old;`, since SPEC.md says that the trees survive any kill. The second `add` had the new store to itself, and should succeed. If it exits 3, README.md says that the trees are as they were, so there would be none.

**What it did.** `old print 1` said "the store is damaged: page 1 has the wrong checksum". Renaming `old/journal.draft` to `old/journal` by hand mends it, but the next change, though it fails, deletes that file. The second `add` exited 3 with `"live/journal.draft": no such file or folder`, and yet `live` had its 20,000 trees, so trying again would add them twice. Without the kill, both stores were sound, but the second `add` still failed.

### For the owner to decide

1. **How should a store that's in use be backed up?** NOTES.md says only to take the whole folder. While a loop of swaps ran on a 100 MB store, ten of ten copies by `cp -r` were damaged, which shows only when they're read or checked. Five of five by `flock -s live/pages cp -r live backup` were sound, but nothing tells a user to do that.
2. **Should a batch whose last line has no line ending be refused?** A file or a pipe that's cut short is committed as far as it goes, and a cut address can be another node's. `echo 'delete 1:12' | head -c 8 | famtree s batch -` deletes all of tree 1, and prints `made 1 change`.
3. **Should a name that's probably not the one meant get a warning?** Both of these follow NOTES.md. The batch line `rename 1:1 'Are'are` sets the name `Areare`, though `add` refuses that spelling. And if two trees encode the accent in Māori differently, `support` leaves one of them out, while `consensus` says "only tree 2 has Māori" of trees that both seem to have it.

### Tried, with nothing found

- 3,545 faults injected by `strace` into the built program: an error, an interruption or a kill at each file operation of `add`, `swap`, `batch`, `print` and `support`, and a disk that stays full, with and without a waiting journal. The trees were always the old or the new, as the exit code said. A fault just as `add` starts on a pipe can leave a stray `tmp-…` file in the store.
- Signals, and a stop and a resume, while reading input, waiting for the lock and running a batch. Input from a terminal, a socket, a named pipe and a non-blocking pipe, and output to the last.
- A tree of 4.4 billion nodes, with `show`, `rename` and `swap` past node 2^32: at most 17 pages read, and 2.02 bits per node.
- 100,000 moves, swaps, prunes and groups of whole trees among 7.8 million nodes, against a model, and 1,500 more that took turns with the program as it was at 74ae7d5. Each version recovered the other's journals. No change read over 41 pages, and the shape ended at 2.10 bits per node. A batch of a million swaps took 14 s.
- The comparisons at their largest sizes on zigzags, stars, balanced trees, trees padded with unnamed leaves, and long names that start alike: at most 15 s.
- Stores with odd paths, such as `.`, `..`, `print` and ones that aren't UTF-8; numbers at and past their limits; options in odd places; and branch lengths with exponents or comments.
