# famtree

famtree is a command-line program that stores family trees of languages, rearranges them and compares them. It's for linguists, such as those who study the languages of the Pacific.

Shared words and sound changes rarely point to a single history, so the programs that infer trees from them produce thousands of plausible candidates. Linguists keep them all, because a grouping of languages is only as believable as the share of candidates that have it. They also keep moving branches, to try out other ideas. famtree holds a tree's shape in about two bits per node, and moves a branch of any size by rewriting a few pages of its file.

## Getting started

Build it from the project's top folder.

    stet build -o tmp/famtree
    PATH="$PWD/tmp:$PATH"
    cd tmp

Trees are kept in a *store*, which is a folder. They go in and come out as [Newick](https://en.wikipedia.org/wiki/Newick_format) text, in which parentheses surround a node's children. This makes a store named `pacific`, and adds two copies of one tree.

    $ famtree pacific init
    $ echo '((Samoan,(Māori,Hawaiian)Eastern)Nuclear,(Tongan,Niuean)Tongic)Polynesian;' | famtree pacific add -
    added tree 1
    $ famtree pacific print 1 | famtree pacific add -
    added tree 2

To name a node, write `2` for tree 2's root, `2/Tongan` for the node of that name in it, or `2:3` for its third node, counting in the order that names are printed. Numbers are positions, so changes renumber nodes and trees.

Now try another idea in each tree. A change that would put a branch inside itself is refused.

    $ famtree pacific change move 2/Eastern under 2/Tongic
    moved to 2:7
    $ famtree pacific print 2
    ((Samoan)Nuclear,(Tongan,Niuean,(Māori,Hawaiian)Eastern)Tongic)Polynesian;
    $ famtree pacific ancestor 2/Māori 2/Tongan
    node: 2:8
    name: Tongic
    parent: 2:9
    depth: 1
    nodes: 6
    $ famtree pacific change move 2/Tongic under 2/Māori
    famtree: a node can't move into its own subtree
    $ famtree pacific change swap 1/Eastern 1/Tongan
    swapped to 1:6 and 1:2
    $ famtree pacific print 1
    ((Samoan,Tongan)Nuclear,((Māori,Hawaiian)Eastern,Niuean)Tongic)Polynesian;

## Comparing candidates

A tree's *languages* are the names on its leaves, and a *subgroup* is all the languages at or below one node. Child order, inner names and unnamed leaves don't matter. This adds three candidates, and asks how many group Tongan with Niuean, what most of them agree on, and where the first two differ.

    $ famtree candidates init
    $ echo '((Tongan,Niuean),(Samoan,Māori)); (((Niuean,Tongan),Samoan),Māori); (Tongan,(Niuean,(Māori,Samoan)));' | famtree candidates add -
    added trees 1 to 3
    $ famtree candidates support Tongan Niuean
    support: 2 of 3 (66%)
    left out: 0
    $ famtree candidates consensus
    ((Māori,Samoan)66,(Niuean,Tongan)66);
    $ famtree candidates distance 1 2
    distance: 2
    1:6
    2:5

`support` and `consensus` use every tree, or those from `--from N` to `--to N`. `support` leaves out the trees that lack one of its languages, while `consensus` and `distance` need trees of the same languages. A tree that has one language on two leaves is refused, if it's selected. The consensus names each inner node but the root with its percentage, rounded down.

## Commands

| `famtree STORE …` | What it does |
|-|-|
| `init` | Makes an empty store |
| `add FILE` | Adds a Newick file's trees, or standard input's for `-`. Branch lengths are refused, unless `--drop-lengths` says to leave them out |
| `print [NODE]` | Prints a subtree, or every tree |
| `find NAME` | Lists the nodes that have a name |
| `show NODE` | Describes a node |
| `ancestor NODE NODE` | Describes their nearest common ancestor |
| `support NAME...` | Counts the trees in which these languages form a subgroup. `--list` prints its address in each instead |
| `consensus` | Prints the tree of the subgroups that more than half of the trees have. `--min P` also requires P percent |
| `distance TREE TREE` | Counts the subgroups that only one of two trees has, and lists their addresses |
| `change move NODE under\|before\|after NODE` | Regrafts a branch as a last child or as a sibling, in any tree |
| `change swap NODE NODE` | Lets two branches trade places, in any trees, and prints their new addresses. A root's place is its tree's number. It's refused if one is below the other |
| `change prune NODE` | Cuts a branch off, and keeps it as the last tree |
| `change delete NODE` | Removes a branch or a tree |
| `change rename NODE NAME` | Sets a name |
| `change group NODE [NAME]` | Puts a new parent above a node, so that a branch can be grafted onto that edge |
| `change ungroup NODE` | Replaces a node with its children |
| `batch FILE` | Makes a change for each line, such as `prune 2/Eastern`, or none if a line is refused. Every line has to end with a line feed, so a batch that's cut in mid-line is refused. A cut between lines can't be noticed |
| `check` | Verifies every page that's in use, and prints the store's sizes |

`--count-reads` says how many pages a command read. The exit code is 1 for a refused request, 2 for a wrong command line, and 3 for a file error, a damaged store or a journal that isn't its own. Those all leave the trees as they were. Exit code 4 means that a change was made, but that the disk didn't confirm it.

A store may be renamed, removed or relinked while it's in use. A change is made whole to the store that it opened, or else fails and changes nothing.

## Backing up and restoring

A plain copy of a store that's being changed comes out damaged. To back up the store `live`, copy its whole folder under a reader's lock. Changes wait until the copy is done.

    mkdir backup && flock -s live/pages cp -rp live/. backup && famtree backup check

Lock `pages`, and not the folder. A change locks the folder itself, so famtree run under `flock STORE` would wait forever.

To restore it, put a copy in the store's place, and don't copy over the store's files. This keeps the store that it replaces as `old`, and any change that was under way ends up there. If `live` is gone, leave out the first `mv`.

    mkdir restored && cp -rp backup/. restored && famtree restored check &&
      mv -T live old && mv -T restored live

If you do copy a backup over a store, a `journal` that a kill or a full disk left may still be there. Commands then exit 3, say that it wasn't written for those pages, and alter neither. Move it aside, and the backup's trees are there. That check has limits:
- A backup from just before the journal's change can't be told apart, so it may receive that change.
- Only the file's size is checked if the backup's header is damaged, or if an earlier version of famtree left the journal.

## How it works

The shape and the names are two B+ trees that are indexed by position (ropes), in one file of 4 KB pages. The nth name belongs to the nth closing parenthesis. Each link in a shape's branch page records the opens, the closes and the lowest depth below it, so a search can pass over it unread. A change writes its pages to a journal, commits by renaming that, and then copies them into place. Each new state of a store has a random stamp in its first page, by which a journal knows its own pages.

A comparison reads the selected trees one at a time. `consensus` reads them twice: a majority vote narrows their subgroups to one tree's worth of finalists, and then those are counted. Subgroups are compared exactly, and never by a fingerprint.

| Where | What |
|-|-|
| src/forest | The engine: opening, searching, editing and checking a forest |
| src/shape | Packed parentheses, depth summaries, and what each edit does to them |
| src/rope | Cutting and joining ropes |
| src/pages | Checksums, free pages, locks and the journal |
| src/compare | Support, consensus and distance |
| src/tokens.stet | What it means, in a claim, for a name to be with its node |
| src/main.stet | The command line, which hands its work to input.stet, reports.stet and changes.stet |
| src/scenes | Tests of whole commands, on a simulated machine |
| test | Scripts that run the built program |

These figures were measured by hand on a four-core machine, with the file cached. No command in the first table took over 25 MB.

| | 50,000 trees of 1,200 languages | One tree of a billion unnamed nodes |
|-|-|-|
| Shape | 30 MB, or 2.02 bits per node | 252 MB, or 2.02 bits per node |
| Names | 740 MB | One page |
| Adding it, and printing it | 14 s and 5 s | 30 s and 19 s |
| A common ancestor | 10 pages read | 10 pages read |
| A batch of 20,000 random moves | 10 s, leaving 2.02 bits per node | 9 s, leaving 2.23 |

The comparisons were measured with names of about 25 bytes.

| | 20,000 trees of 1,200 languages, alike or random | Three trees of 100,000 languages, up to 20 million deep |
|-|-|-|
| `support` | 4 s and 13 MB | 1 s and 34 MB |
| `consensus` | 17 s and 13 MB | 1 s and 73 MB |
| `distance` | 23 pages read | 1 s and 65 MB |

## What's proved

Stet's prover has shown that these rules hold for every input. A store's trees together are its *forest*. A forest is *intact* if every summary in its pages is true, its parentheses balance, and it has one name for each node. An empty forest is intact. The first three groups below suppose two things: that the forest was intact when the command opened it, and that each page reads back as it was written.

The rules about trees are proved of the engine, and don't rule out an error or a panic in place of an answer.

**Changes**
- An import, a change or a batch leaves the forest intact. So the parentheses balance, and the summaries in leaf and branch pages are true.
- Every name stays with its node. A move, swap, prune, delete, rename, group or ungroup leaves exactly the intended splice of the parentheses, with each closing one still carrying its name. That's proved of the code that cuts and joins pages, down to the packed bits and bytes.
- A move is refused as a cycle just when it would put a node below itself. A move into a descendant is refused before anything is cut.
- A swap gains and loses no node, name or tree, and swapping a node with itself leaves the forest as it was. It's refused as a cycle just when one node is below the other, and before anything is cut.
- An import leaves the trees that were there as they were.
- A batch that ends in mid-line is refused before any of its lines is made.

**Searches**
- A search of the shape, as for a matching parenthesis, finds the nearest answer, and says that there's none only if that's so. So no page or byte that it skipped held the answer.
- Tree N, a tree's Nth node, an ancestor and a nearest common ancestor are the right nodes.
- An address that's accepted gives a whole node of the tree that it names, and `3` and `3:17` give the right one. The tree, number and depth that are worked out for a node are right too.

**Reading**
- Each parenthesis that `print`, `find` and `show` read is the one stored at that position, and a closing one comes with its own node's name.

**Comparisons**
- A comparison writes no file, asks the engine to open the store at most once, and prints nothing unless it has worked out its whole answer.
- `--from` and `--to` are accepted just when both are trees' numbers, and `--from` isn't the greater.
- Given a tree's languages and subgroups, `support` finds a subgroup just when one has exactly the named languages.
- Given those of two trees, there's a distance just when they have the same languages, and at least one. It lists exactly the subgroups that only one of them has, with the first tree's first.
- Given its finalists and each tree's subgroups, `consensus` counts each finalist in just the trees that have it, and keeps it just when enough do.
- A percentage is the exact share, rounded down.

**Pages and the journal**
- A depth summary's bytes read back as the same summary, for any counts that a store can hold.
- When one run of contents is divided among pages, the parts add up, each fits its page, and all but the last fill four fifths of it or more.
- A commit's steps come in a safe order. A change succeeds only after its journal has been synced, then renamed, and then its folder synced. Recovery syncs that folder before it copies anything. The journal is removed only after the page file has been synced, or found to have been removed.
- Nothing is copied out of a journal until the check that it belongs to these pages has passed.
- Once a change opens its store's folder, it looks up no other path, and works only through that folder and the files that it has open.

## What's checked as it runs

A command stops if one of these checks fails.

- Before each commit, the roots' summaries have to show balanced parentheses and one name for each node.
- Each page that's read has to match the checksum in the link to it.
- Recovery copies nothing until every page in the journal has matched its checksum.
- Before a journal is read through, committed or copied, the page file's size and first page have to be ones that it was written for, within the limits that are given under "Backing up and restoring".
- Before a commit, `pages` has to be the file that the change locked.

## What's only tested

Tests cover the rest, and no proof does.

**Commands**
- A command or a batch line asks the engine for what was typed, and prints what the engine answered.
- Newick text is parsed to the right trees and names, and all of it is printed back as it was read.
- A batch makes every line's change in order, or none, and a refusal names the right line.
- `find` and `3/NAME` pick the nodes that have the name.
- Commands that run at once act as if they took turns, so a comparison sees all of a change or none.

**Comparisons**
- Each tree from `--from` to `--to` is counted once, and no other is. Its languages and subgroups are worked out rightly from its nodes, and `support` adds the trees up rightly.
- The vote for the consensus's finalists misses no subgroup that has a majority, and the printed tree shows the ones that were kept.
- As a whole, `support`, `consensus` and `distance` agree with plain counting of sets of names, and with each other's percentages. Reordering trees or children changes no consensus.
- A comparison reports each damaged page that it reads.

**Pages and the journal**
- Pages and roots read back as they were written, which is what the proofs suppose. That takes in their encoding, the cache, and that no page leaks or is given out twice.
- The right pages are journaled and copied, so a change is whole or absent after a kill, a power cut or a failing disk, and the next command opens an intact forest. That's simulated at each file operation, also in a change that reuses the stored free list, and with more cuts during recovery. It's tried with real kills too.
- A change notices if `pages` has been replaced, and goes to one store or none, as its exit code says. A reader sees one store. That's simulated by replacing the store in six ways at each file operation, and tried with real renames, links and kills.
- A journal is refused by its store's other states and by other stores, and is recovered by its own however far its copying got.
- The commands under "Backing up and restoring" work while a store is being changed. The test runs them from this page.

**Size and speed**
- A move of a huge branch reads only a few pages, and a swap of two reads and rewrites only a few.
- A comparison reads few pages for a few trees, and takes under a minute at the sizes above.
- Pages stay four fifths full, which holds a large shape to about 2.5 bits per node at worst. That's checked after each kind of edit, and measured after thousands of moves, swaps, deletes, groups and ungroups. It doesn't count freed pages, which stay in the file.
