// The command `change`.
import server/scenarios { run_command, write_file }
import ../main {
  expect_failure, malaita, output_of, pages_of, polynesian, samples, with_samples, with_trees,
}

test "a branch moves with its names, within a tree or between trees" with scenarios {
  with_samples(() => {
    expect output_of("change move 1/Eastern before 1/Niuean") == "moved to 1:6\n"
    expect output_of("print 1")
      == "((Samoan)Nuclear,(Tongan,(Māori,Hawaiʻi)Eastern,Niuean)Tongic)Polynesian;\n"
    expect output_of("change move 2:5 under 1/Samoan") == "moved to 1:3\n"
    expect output_of("change prune 1/Tongic") == "pruned to 3:6\n"
    expect output_of("change move 2 after 3") == "moved to 3:3\n"
    expect output_of("print").lines() == [
      "((((Lau,Kwaio))Samoan)Nuclear)Polynesian;",
      "(Tongan,(Māori,Hawaiʻi)Eastern,Niuean)Tongic;",
      "('''Are''are','Sa''a')Malaita;",
    ]
  })
}

test "a branch is regrafted onto an edge, by group, move and ungroup" with scenarios {
  with_samples(() => {
    expect output_of("change group 1/Tongan") == "grouped under 1:7\n"
    _ = output_of("change move 1/Samoan after 1/Tongan")
    expect output_of("change ungroup 1/Nuclear") == "ungrouped\n"
    expect output_of("change rename 1:6 'West Polynesian'") == "renamed 1:6\n"
    expect output_of("print 1")
      == "((Māori,Hawaiʻi)Eastern,((Tongan,Samoan)'West Polynesian',Niuean)Tongic)Polynesian;\n"
    expect run_command("s change rename 1 'a\tb'").exit_code == 2
  })
}

test "trees from another program's file are rearranged, searched and printed" with scenarios {
  with_trees("", () => {
    write_file(
      "trees.nwk",
      """
        [&R] ((Samoan:0.1,('Rapa Nui':0.2,(Māori,Hawaiian):0.3)Eastern)Nuclear,
          ('Tongan',Niuean)Tongic:1e-2)Polynesian;
        {malaita}
        """,
    )
    expect output_of("add trees.nwk --drop-lengths") == "added trees 1 to 2\n"
    expect_failure(
      "change move 1/Nuclear under 1/Māori",
      1,
      "a node can't move into its own subtree",
    )

    batch = "group 1/Tongan West\nmove 1/Samoan after 1/Tongan\nungroup 1/Nuclear\nprune 2:5\n"
    expect output_of("batch -", batch) == "made 4 changes\n"
    expect output_of(`change move 3 before "2/Sa'a"`) == "moved to 2:4\n"
    expect output_of("ancestor 1/Samoan 1/Niuean")
      == "node: 1:10\nname: Tongic\nparent: 1:11\ndepth: 1\nnodes: 5\n"
    expect output_of(`find "Sa'a"`) == "2:5\n"
    expect output_of("print").lines() == [
      "(('Rapa Nui',(Māori,Hawaiian))Eastern,((Tongan,Samoan)West,Niuean)Tongic)Polynesian;",
      "('''Are''are',(Lau,Kwaio),'Sa''a')Malaita;",
    ]
  })
}

test "a store can be emptied and filled again" with scenarios {
  with_samples(() => {
    expect output_of("change delete 1") == "deleted 9 nodes\n" and output_of("print 1") == malaita
    _ = output_of("change delete 1")
    expect output_of("check") == "trees: 0\nnodes: 0\npages: 0 of shape, 0 of names, 2 free\n"
    expect output_of("add trees") == "added trees 1 to 2\n"
    expect output_of("print") == samples and pages_of("s").size == 3 * 4096
  })
}

test "a move into a node's own descendants is refused" with scenarios {
  with_samples(
    () => for place in ["under 1/Nuclear", "under 1/Māori", "before 1/Samoan", "after 1/Eastern"] {
      expect_failure("change move 1/Nuclear {place}", 1, "a node can't move into its own subtree")
    }
  )
}

test "branches and roots trade places, one swap at a time or in a batch" with scenarios {
  tree = "((Samoan,(Māori,Hawaiian)Eastern)Nuclear,(Tongan,Niuean)Tongic)Polynesian;\n"
  with_trees("{tree}{tree}(Fijian,Rotuman)Central;\n", () => {
    expect output_of("change swap 2/Eastern 2/Tongan") == "swapped to 2:6 and 2:2\n"
    expect output_of("change swap 3 1:1") == "swapped to 1:3 and 3:1\n"
    expect output_of("change swap 1/Niuean 1:9") == "swapped to 1:9 and 1:9\n"
    expect output_of("batch -", "swap 1/Tongic 1/Nuclear\nswap 2 3\nswap 3/Samoan 1/Eastern\n")
      == "made 3 changes\n"
    expect_failure(
      "batch -",
      1,
      "line 2: there's no node 2/Nobody",
      input: "swap 1 2\nswap 2/Tongan 2/Nobody\n",
    )
    expect output_of("print").lines() == [
      "((Tongan,Niuean)Tongic,((Fijian,Rotuman)Central,Samoan)Nuclear)Polynesian;", "Samoan;",
      "(((Māori,Hawaiian)Eastern,Tongan)Nuclear,((Māori,Hawaiian)Eastern,Niuean)Tongic)Polynesian;",
    ]
  })
}

test "swapping two roots exchanges their trees' numbers" with scenarios {
  with_samples(() => {
    expect output_of("change swap 1 2") == "swapped to 2:9 and 1:6\n"
    expect output_of("print") == "{malaita}{polynesian}"
  })
}

test "swapping a node with itself changes nothing" with scenarios {
  with_samples(() => {
    before = pages_of("s")
    expect output_of("change swap 1/Eastern 1:4") == "swapped to 1:4 and 1:4\n"
    expect output_of("batch -", "swap 2 2/Malaita\n") == "made 1 change\n"
    expect pages_of("s") == before
  })
}

test "a swap needs two nodes, neither of which is below the other" with scenarios {
  with_samples(() => {
    for pair in ["1/Nuclear 1/Samoan", "1/Hawaiʻi 1/Nuclear", "1 1/Tongic", "2/Kwaio 2"] {
      expect_failure("change swap {pair}", 1, "a node can't move into its own subtree")
    }

    for pair in ["1 3", "3 1", "3 3"] {
      expect_failure("change swap {pair}", 1, "there's no node 3")
    }

    for nodes in ["1", "1 2 1", "1 Lau"] {
      expect run_command("s change swap {nodes}").exit_code == 2
    }

    expect run_command("s change --help").stdout.contains("swap NODE OTHER")
  })
}
