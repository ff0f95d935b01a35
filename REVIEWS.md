# Reviews

## 2027-01-08, at 691b027

One bug, and four things for the owner to decide.

### Bug: a waiting change destroys a store that has replaced its own

    famtree live init
    echo '(Samoan,Tongan)Good;' | famtree live add -
    cp -r live backup
    seq -s, 200000 | sed 's/.*/(&)Big;/' | famtree live add -
    famtree live print | sleep 2 & sleep 0.5      # a slow reader, such as a pager
    famtree live change rename 2 X & sleep 0.5    # waits for that reader
    rm -r live; mv backup live                    # restore the backup
    famtree live print                            # (Samoan,Tongan)Good;
    wait
    famtree live print

**The right answer** is `(Samoan,Tongan)Good;` again, with the rename failing, since the restored store has no tree 2. A change may fail, or be made to the store that's there now, but it mustn't harm trees that it never read. Rule 3 in NOTES.md also says that a change that was reported as done is never lost.

**What it did.** The rename warned that "the change is saved, but stays in the journal", printed `renamed 2:200001` and exited 0. The last `print` exited 3 with "the store is damaged: page 310 is missing". Removing `live/journal` at that point brings the trees back. But the next change, even though it fails, makes the damage permanent: the journal is gone, and `print` and `check` say "page 310 has the wrong checksum". Replacing only `live/pages` by `mv` ends the same way.

With small stores the trees are lost, and no damage is ever reported:

    famtree small init
    echo '(A,B)Old;' | famtree small add -
    flock -s small/pages sleep 2 & sleep 0.5      # stands in for a slow reader
    famtree small change swap 1/A 1/B & sleep 0.5
    rm -r small; famtree small init
    echo '(Samoan,Tongan)New; (Fijian,Rotuman)Central;' | famtree small add -
    wait
    famtree small print

It should print the two trees that `add` reported as added. It printed just `(B,A)Old;`, from the deleted store, and `check` passed.

No harm came from renaming the old folder aside in place of removing it, from repointing a link to it, or from replacing the store under a batch that was already running.

### For the owner to decide

1. **Should a journal be refused by a page file that it wasn't written for?** Leave a journal waiting, as a kill or a full disk does, and restore an older backup with `cp backup/* live/`. The backup has no journal, so the newer one stays. The restored store is reported as damaged, and the next change copies the journal over it for good. NOTES.md says how to take a backup, but not that restoring one needs an empty folder.
2. **Should a group that has lost its last child count as a language?** NOTES.md says that it does. In `((Samoan,(Tongan)Tongic)N,Fijian);`, after `change move 1/Tongan after 1/Samoan`, `support Samoan Tongan` drops from 100% to 0%, and the consensus lists Tongic among the languages. Nothing warns of it.
3. **Should new readers queue behind a waiting change?** With six loops running a `consensus` of 0.05 s each, a rename waited 29 s, which was until the loops stopped.
4. **Is a batch that goes by names fast enough?** Each `1/NAME` reads the whole tree, as NOTES.md says. In a tree of 100,000 languages, 2,000 renames took 2.2 s by name and 0.2 s by number. At that rate, renaming them all takes about two minutes.

### Tried, with nothing found

- About 2,300 random changes of every kind, alone and as batch lines, against a separate model, on trees of up to 12,000 leaves. Each was followed by `print`, `check`, `show` and `find`. Names were empty, longer than a page, or full of quotes, punctuation and odd Unicode.
- `support`, `consensus` and `distance` on about 24,000 random forests, against plain counting of sets, with ties, `--min`, ranges, unnamed leaves and single children.
- The comparisons on 20,000 ladder-shaped trees of 1,200 languages, and on three of 100,000: at most 8 s and 76 MB. A swap of a 200 MB name read 12 pages.
- 1,000 flipped bits and files cut short, with and without a waiting journal. Each command gave the right answer or exit 3.
- Eight callers adding, swapping and checking at once; a copy out of the journal that fails; closed or full standard streams; a store reached through a link, inside another, or fed to itself.
- Names that look like options, comments and quotes in batches, and Newick with comments, lengths and mistakes.
