# Notes

## Open questions
1. Two of the rules below clash where a journal's pages can't be identified. Rule 3 wins, so the journal is recovered if the file's size fits it. Is that right? It happens in two cases:
   - The header in `pages` is unreadable. A power cut can do that to the journal's own pages, so they can't be told from another store's damaged ones.
   - The journal was left by a version from before journals named their pages.

## Rules that must always hold
1. The parentheses balance, after any change and after any kill.
2. Every name stays with its node, after any change and after any kill.
3. A change happens whole or not at all, even if it's killed, and one that was reported as done is never lost.
4. A move into a node's own descendants is refused, and changes nothing. So is a swap of a node with one of its descendants, in either order.
5. A search skips a page only when its depth summary proves that the answer can't be there.
6. A tree prints back as it was stored, and a damaged page is reported and never printed as a tree.
7. The shape takes about two bits per node, however much the trees are rearranged.
8. A subgroup is in the consensus exactly when enough selected trees have it, with the percentage that `support` gives it.
9. Reordering the selected trees, or any node's children, changes no count, distance or consensus.
10. A comparison changes nothing, answers for one committed state of the store, and reports a damaged page that it reads instead of answering.
11. A swap gains and loses no node or tree.
12. A change touches only one store, and its exit code tells the truth, however stores are renamed, removed or relinked meanwhile.
13. A journal is never applied to pages that it wasn't written for, even those of another store with the same trees. A store's own is recovered, however far its copying got.
14. A batch that ends in mid-line changes nothing.

## Other rules
- Newick is the text form. Names are kept in the order of the closing parentheses, which is where Newick writes them.
- Branch lengths aren't kept. A file that has them is refused, unless the user says `--drop-lengths`.
- Underscores are literal: `Rapa_Nui` and `'Rapa Nui'` are two names, and `'a_b'` prints bare.
- A name is UTF-8 with no control characters, and has any length. Names are compared byte for byte, so case and the way an accent is encoded both matter. In a command or a batch, a name that starts with `-` needs `--` before it.
- Names may repeat or be empty. `3/NAME` is refused if tree 3 has that name twice, and neither it nor `find` takes the empty name.
- Names have no index: `3/NAME` reads all of tree 3, and `find` the whole forest. `3:17` takes only a few reads. A search by name keeps its matches in memory, at about ten bytes each.
- Newick comments and spacing aren't kept. A lone `;` is a tree of one unnamed node.
- A move or a deletion leaves the old parent in place, even with one child or none.
- Moving a node before or after a root makes it a tree. Moving it before or after itself changes nothing. Ungrouping a root makes each child a tree.
- A swap gives each node the other's parent and position, and a root's place is its tree's number. Both addresses mean the nodes as they stood before it. Swapping a node with itself succeeds, changes nothing, and counts as a change in a batch.
- A move or a swap of branches that are given by number reads and writes only a few pages, however large they are.
- A batch's lines are quoted as in a shell, and `#` starts a comment. A change can't run on to a second line. Each line sees the numbering that the lines before it left. If one is refused, none is made. A missing last line feed is reported before any other line's fault, and a batch that's only a byte order mark is empty.
- Readers share a store, and a change waits until it has the store alone, with no timeout. `print` holds the store until its output has been read, so a loop that reads a long print mustn't change that store as it goes. `add` and `batch` read a pipe to its end first, so they can be fed by `print`.
- A change stays with the folder that it opened, even if that's renamed or a link is repointed. If its `pages` is removed or replaced before it commits, it exits 3. A reader that was waiting then reads the store that's there now.
- A change also locks the store's folder. So one that finds a new `pages` there waits for a change to the old one to end. Don't run famtree under `flock STORE`, since it would wait forever.
- STORE may be a link, but the files in it may not.
- If a committed change can't be copied out of the journal, as on a full disk, the command warns and succeeds. Readers see the change, and the next writer finishes the copy.
- A damaged journal is reported and never copied, so it stops all changes. Moving it aside loses at most its one change if `check` then passes.
- A journal that wasn't written for its pages stops readers too. A copy of the pages from just before or just after its change counts as its own, and changes that changed nothing don't count in between.
- If `pages` is overwritten in place under a change, the change exits 3, or warns and succeeds if it had committed. Overwriting it while a journal is being copied in can damage it.
- Earlier versions can open a store that this one has changed, but not while it has a journal waiting.
- If a change is committed but its confirmation can't be printed, the command warns and succeeds.
- Freed pages are reused, but the file never shrinks, and there's no compaction. Two bits per node counts only the shape's pages that are in use. Page numbers have 32 bits, so a store holds up to 16 TiB.

## Rules for comparisons
- A tree's languages are the names on its leaves, and unnamed leaves are ignored. A named node that has lost all its children is a leaf, and so a language.
- A subgroup is the nonempty set of all the languages at or below a node. It counts once in a tree, and its address is that of the lowest node that gives it. One language is a subgroup, and so are all of a tree's.
- A tree number that's no tree's, even 0 or a negative one, is refused, and so is an empty selection. A number that doesn't fit in 64 bits is a wrong command line.
- A selected tree with one language on two leaves is refused, even if `support` would have left it out. Trees are read in order, and the first fault is the one that's named. Trees that aren't selected never matter.
- `support` counts only among the trees that have all the named languages, and refuses if there are none. It then names the first of those typed that no selected tree has, if there is one. `--list` prints nothing if no tree supports them.
- `consensus` keeps the subgroups of more than half of the selected trees, and `--min P` also requires at least P percent. Both compare exact counts, and only the printed percentage is rounded down. So 101 of 201 is kept and named 50, but `--min 51` drops it.
- `consensus` and `distance` require that the selected trees have the same languages, and at least one, so `distance` refuses two trees that have none. It may be given one tree twice.
- Each comparison takes under a minute and 200 MB on 20,000 trees of 1,200 languages, and on three of 100,000, however deep they are and however little they agree. It reads only the pages of the selected trees, and those on the way to them.
