# Notes

## Open questions
- The spec doesn't name a text form. Trees are read and printed as Newick, which phylogenetics programs exchange.
- The spec stores shape and names only. So a Newick file with branch lengths is refused, unless the user says `--drop-lengths`. Should lengths be kept?
- "The same order" is taken as the order of the closing parentheses, which is where Newick writes names.

## Rules that must always hold
1. The parentheses balance, after any change and after any kill.
2. Every name stays with its node, after any change and after any kill.
3. A change happens whole or not at all, and one that was reported as done is never lost.
4. A move into a node's own descendants is refused, and changes nothing.
5. A search skips a page only when its depth summary proves that the answer can't be there.
6. A tree prints back as it was stored, and a damaged page is reported and never printed as a tree.
7. The shape takes about two bits per node, however much the trees are rearranged.
