# Notes

## Rules that must always hold
1. The parentheses balance and every name stays with its node, after any change and after any kill.
2. A change happens whole or not at all, even if it's killed, and one that was reported as done is never lost. A batch that ends in mid-line changes nothing.
3. A change touches only one store, and its exit code tells the truth, however stores are renamed, removed or relinked meanwhile.
4. A store's own journal is recovered, however far its copying got. A journal is never applied to pages that it wasn't written for, even those of another store with the same trees, with one limit. Its pages can't be identified if their header is unreadable, or if it's from a version whose journals didn't name their pages. It's then recovered if the file's size fits, so that no change that was reported as done is lost.
5. A move into a node's own descendants is refused, and changes nothing. So is a swap of a node with one of its descendants, in either order. No swap gains or loses a node or a tree.
6. A search skips a page only when its depth summary proves that the answer can't be there.
7. A tree prints back as it was stored. A damaged page that's read is reported, and is never printed as a tree or used in a comparison.
8. The shape takes about two bits per node, however much the trees are rearranged.
9. A subgroup is in the consensus exactly when enough selected trees have it, with the percentage that `support` gives it.
10. Reordering the selected trees, or any node's children, changes no count, distance or consensus.
11. A comparison changes nothing, and answers for one committed state of the store.

## Other rules

### Names and text
- A name is UTF-8 with no control characters, and has any length. In a command or a batch, one that starts with `-` needs `--` before it.
- Names are compared byte for byte, so case and the way an accent is encoded both matter. Underscores are literal too: `Rapa_Nui` and `'Rapa Nui'` are two names, and `'a_b'` prints bare.
- Names may repeat or be empty. `3/NAME` is refused if tree 3 has that name twice, and neither it nor `find` takes the empty name.
- Names have no index: `3/NAME` reads all of tree 3, even in a move or a swap, and `find` reads the whole forest. Both keep their matches in memory, at about ten bytes each. `3:17` takes only a few reads.
- Newick comments and spacing aren't kept. A lone `;` is a tree of one unnamed node.

### Changes
- A move or a deletion leaves the old parent in place, even with one child or none.
- Moving a node before or after a root makes it a tree. Ungrouping a root makes each child a tree.
- Moving a node before or after itself, or swapping it with itself, succeeds and changes nothing. It still counts as a change in a batch.
- A swap gives each node the other's parent and position. Both addresses mean the nodes as they stood before it.
- A batch's lines are quoted as in a shell, and `#` starts a comment. A change can't run on to a second line. Each line sees the numbering that the lines before it left.
- A batch's missing last line feed is reported before any other line's fault. A batch that's only a byte order mark is empty.

### Stores and journals
- Readers share a store, and a change waits until it has the store alone, with no timeout. `print` holds the store until its output has been read, so a loop that reads a long print mustn't change that store as it goes. `add` and `batch` read a pipe to its end first, so they can be fed by `print`.
- STORE may be a link, but the files in it may not.
- A change exits 3 if its `pages` is removed, replaced or overwritten before it commits. A reader that was waiting reads the store that's there now, and a change that finds a new `pages` waits for a change to the old one to end. Overwriting `pages` while a journal is being copied in can damage it.
- Once a change is committed, the command warns and succeeds if its confirmation can't be printed, if `pages` has been overwritten, or if the change can't be copied out of the journal, as on a full disk. In that last case readers see the change, and the next writer finishes the copy.
- A damaged journal is reported and never copied, so it stops all changes. Moving it aside loses at most its one change if `check` then passes.
- A copy of the pages from just after a journal's change counts as its own, as one from just before does. Changes that changed nothing don't count in between.
- An earlier version can't open a store while a journal from this one is waiting in it.
- The file never shrinks, though freed pages are reused, and there's no compaction. Page numbers have 32 bits, so a store holds up to 16 TiB.

### Comparisons
- A named node that has lost all its children is a leaf, and so a language.
- A subgroup is never empty. One language is a subgroup, and so are all of a tree's. It counts once in a tree, and its address is that of the lowest node that gives it.
- A tree number that's no tree's, even 0 or a negative one, is refused, and so is an empty selection. A number that doesn't fit in 64 bits is a wrong command line.
- Trees are read in order, and the first fault is the one that's named. A language on two leaves is a fault even in a tree that `support` would have left out.
- `support` is refused if no selected tree has all the named languages. It then names the first of those typed that no selected tree has, if there is one. `--list` prints nothing if no tree supports them.
- `consensus` compares exact counts, even though it prints rounded percentages. So 101 of 201 is kept and named 50, but `--min 51` drops it.
- `consensus` and `distance` refuse trees that have no languages. `distance` may be given one tree twice.
- Each comparison takes under a minute and 200 MB on 20,000 trees of 1,200 languages, and on three of 100,000, however deep they are and however little they agree. It reads only the pages of the selected trees, and those on the way to them, so the other trees never matter.
