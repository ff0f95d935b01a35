# Notes

## Open questions
- The spec doesn't name a text form. Trees are read and printed as Newick, which phylogenetics programs exchange.
- The spec stores shape and names only. So a Newick file with branch lengths is refused, unless the user says `--drop-lengths`. Should lengths be kept?
- "The same order" is taken as the order of the closing parentheses, which is where Newick writes names.
- Standard Newick reads a bare `Rapa_Nui` as "Rapa Nui". Here those are two names, and a quoted `'a_b'` prints bare, which other programs may read as "a b". Should underscores follow the standard?
- "About two bits per node" is taken to count only the shape's pages that are in use. A store that has been mostly deleted keeps its file size until it's printed into a new one. Is a command to compact it wanted?
- A change waits, without a word or a limit, for a `print` whose output isn't being read. Should it give up after a while?

## Rules that must always hold
1. The parentheses balance, after any change and after any kill.
2. Every name stays with its node, after any change and after any kill.
3. A change happens whole or not at all, and one that was reported as done is never lost.
4. A move into a node's own descendants is refused, and changes nothing.
5. A search skips a page only when its depth summary proves that the answer can't be there.
6. A tree prints back as it was stored, and a damaged page is reported and never printed as a tree.
7. The shape takes about two bits per node, however much the trees are rearranged.

## Other rules
- A name is UTF-8 with no control characters, and has any length. Names are compared byte for byte, so case and the way an accent is encoded both matter. An underscore stays an underscore. In a command or a batch, a name that starts with `-` needs `--` before it.
- Names may repeat or be empty. `3/NAME` is refused if tree 3 has that name twice, and neither it nor `find` takes the empty name.
- Names have no index: `3/NAME` reads all of tree 3, and `find` the whole forest. `3:17` takes only a few reads. A search by name keeps its matches in memory, at about ten bytes each.
- Newick comments and spacing aren't kept. A lone `;` is a tree of one unnamed node.
- A move or a deletion leaves the old parent in place, even with one child or none.
- Moving a node before or after a root makes it a tree. Moving it before or after itself changes nothing. Ungrouping a root makes each child a tree.
- A batch's lines are quoted as in a shell, and `#` starts a comment. A change can't run on to a second line. Each line sees the numbering that the lines before it left. If one is refused, none is made.
- Readers share a store, and a change waits until it has the store alone. `print` holds the store until its output has been read, so a loop that reads a long print mustn't change that store as it goes. `add` and `batch` read a pipe to its end first, so they can be fed by `print`.
- If a committed change can't be copied out of the journal, as on a full disk, the command warns and succeeds. Readers see the change, and the next writer finishes the copy. So a backup has to take the whole folder.
- A damaged journal is reported and never copied, so it stops all changes. Moving it aside loses at most its one change if `check` then passes.
- If a change is committed but its confirmation can't be printed, the command warns and succeeds.
- Freed pages are reused, but the file never shrinks. Page numbers have 32 bits, so a store holds up to 16 TiB.
