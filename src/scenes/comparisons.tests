// The commands `support`, `consensus` and `distance`.
import server/scenarios { CommandResult, check_concurrent, run_command, write_file }
import ../main {
  candidates, expect_failure, journal_of, leave_journal, output_of, pages_of, with_trees,
}

test "support counts among the selected trees that have all the languages" with scenarios {
  with_trees(candidates, () => {
    expect output_of("support Tongan Niuean") == "support: 3 of 4 (75%)\nleft out: 1\n"
    expect output_of("support --list Māori Hawaiian Māori") == "1:5\n2:6\n5:3\n"
    expect output_of("support Tongan Niuean --from 2 --to 4")
      == "support: 2 of 3 (66%)\nleft out: 0\n"
    expect output_of("support --list --from 3 'Rapa Nui'") == "3:7\n4:8\n"
    expect output_of("support --list Tongan Māori") == ""
    expect run_command("s support --to 1 Tongan Māori --count-reads")
      == CommandResult { stdout: "support: 0 of 1 (0%)\nleft out: 0\n", stderr: "pages read: 2\n" }
  })
}

test "support is refused if it has no tree to count" with scenarios {
  with_trees(candidates, () => {
    _ = output_of("add -", "(Lau,Kwaio); (Lau,'Sa''a','Sa''a');")
    expect_failure("support --to 6 Tongan Eastern", 1, "no selected tree has Eastern")
    expect_failure("support --to 6 Tongan Lau", 1, "no selected tree has all of these languages")
    expect_failure("support Tongan", 1, "tree 7 has Sa'a on more than one leaf")
    expect_failure("support --from 3 --to 2 Tongan", 1, "no trees are selected")
    for number in ["0", "-1", "8"] {
      expect_failure("support --from {number} Tongan", 1, "there's no tree {number}")
      expect_failure("support --to {number} Tongan", 1, "there's no tree {number}")
    }

    for names in ["", "Tongan ''", "'a\tb'"] {
      expect run_command("s support {names}").exit_code == 2
    }
  })
}

test "the consensus has the subgroups of most of the selected trees" with scenarios {
  with_trees(candidates, () => {
    expect output_of("consensus --to 4")
      == "((Hawaiian,Māori,'Rapa Nui')100,(Niuean,Tongan)75,Samoan);\n"
    expect output_of("consensus --from 2 --to 4 --min 67")
      == "((Hawaiian,Māori,'Rapa Nui')100,Niuean,Samoan,Tongan);\n"
    expect output_of("consensus --from 5") == "(Hawaiian,Māori);\n"
    expect output_of("add -", output_of("consensus --to 4")) == "added tree 6\n"
    expect output_of("distance 6 2") == "distance: 2\n2:6\n2:12\n"
    _ = output_of("add -", "((Samoan),)Nuclear; Samoan;")
    expect output_of("consensus --from 7") == "Samoan;\n"
  })
}

test "a bare majority is kept, unless --min asks for more" with scenarios {
  with_trees("((a,b),c);".repeat(101) + "(a,(b,c));".repeat(100), () => {
    expect output_of("consensus") == "((a,b)50,c);\n"
    expect output_of("consensus --min 51") == "(a,b,c);\n"
      and output_of("consensus --from 2") == "(a,b,c);\n"
    for min in ["50", "101", "66.6"] {
      expect run_command("s consensus --min {min}").exit_code == 2
    }
  })
}

test "a consensus needs trees of the same languages" with scenarios {
  with_trees("", () => {
    expect_failure("consensus", 1, "no trees are selected")
    _ = output_of("add -", "{candidates} ; (,)Lau; (Lau,Lau);")
    expect_failure(
      "consensus",
      1,
      "tree 5's languages differ from tree 1's: only tree 1 has Samoan",
    )
    expect_failure(
      "consensus --from 5",
      1,
      "tree 6's languages differ from tree 5's: only tree 5 has Māori",
    )
    expect_failure("consensus --from 6 --to 7", 1, "the selected trees have no languages")
    expect_failure("consensus --from 7", 1, "tree 8 has Lau on more than one leaf")
    expect_failure("consensus --to 9", 1, "there's no tree 9")
  })
}

test "distance lists the subgroups that only one of two trees has" with scenarios {
  with_trees(candidates, () => {
    expect output_of("distance 3 2") == "distance: 4\n3:5\n3:8\n2:6\n2:12\n"
    expect output_of("distance 1 2") == "distance: 0\n"
      and output_of("distance 5 5") == "distance: 0\n"
  })
}

test "distance needs two trees of the same languages" with scenarios {
  with_trees("(Lau,Kwaio); (Lau,Kwaio,Sa); (Lau,Sa); (,)Lau; (Lau,Kwaio,Lau);", () => {
    expect_failure("distance 1 2", 1, "tree 2's languages differ from tree 1's: only tree 2 has Sa")
    expect_failure("distance 2 1", 1, "tree 1's languages differ from tree 2's: only tree 2 has Sa")
    expect_failure("distance 1 3", 1, "tree 3's languages differ from tree 1's: only tree 3 has Sa")
    expect_failure(
      "distance 4 1",
      1,
      "tree 1's languages differ from tree 4's: only tree 1 has Lau",
    )
    expect_failure("distance 4 4", 1, "the selected trees have no languages")
    expect_failure("distance 1 5", 1, "tree 5 has Lau on more than one leaf")
    expect_failure("distance 1 6", 1, "there's no tree 6")
    expect_failure("distance 0 1", 1, "there's no tree 0")
    expect_failure("distance 5 6", 1, "there's no tree 6")  // That's found before tree 5 is read.
    expect run_command("s distance 1 2:3").exit_code == 2
  })
}

table Comparison | arguments: Str {
  support        | "support --to 4 Tongan Niuean"
  consensus      | "consensus --to 4"
  distance       | "distance 1 4"
}

test "a comparison sees all of a batch that runs at the same time, or none" with scenarios {
  comparing = "s {each(Comparison.all).arguments}"
  batch = "move 1/Samoan after 1/Tongan\nmove 4/Tongan after 4/Māori\n"
  with_trees(candidates, () => {
    write_file("batch", batch)
    if each(true, false) {
      check_concurrent(comparing, "s batch batch", reads: ["s print"])
    } else {
      check_concurrent("s batch batch", comparing, reads: ["s print"])
    }
  })
}

test "a comparison reads through a waiting journal, and leaves it as it is" with scenarios {
  with_trees(candidates, () => {
    leave_journal("change delete 1")
    (pages, journal) = (pages_of("s"), journal_of("s"))
    expect output_of("support --list Tongan Niuean") == "1:3\n2:4\n"
    expect output_of("consensus --to 3")
      == "((Hawaiian,Māori,'Rapa Nui')100,((Niuean,Tongan)66,Samoan)66);\n"
    expect output_of("distance 2 1") == "distance: 4\n2:5\n2:8\n1:6\n1:12\n"
    expect journal is not none
    expect (pages_of("s"), journal_of("s")) == (pages, journal)
  })
}

test "a comparison reports damage to the selected trees, and doesn't read the others"
    with scenarios {
  command = each(Comparison.all).arguments
  long_name = "a".repeat(20_000)
  with_trees(candidates.replace("Samoan", long_name) + "{long_name.upper_ascii()};", () => {
    answer = run_command("s {command} --count-reads")
    intact = pages_of("s")
    var reported = 0
    for page in 1..intact.size / 4096 {
      var pages = copy intact
      pages[4096 * page + 6] ^= 2
      write_file("s/pages", pages)
      outcome = run_command("s {command} --count-reads")
      if outcome == answer { continue }
      expect outcome == CommandResult {
        exit_code: 3,
        stderr: "famtree: the store is damaged: page {page} has the wrong checksum\n",
      }

      expect intact[4096 * page..4096 * (page + 1)].count(byte => byte == 'A') < 4000
      reported += 1
    }

    expect answer.exit_code == 0 and answer.stderr == "pages read: {reported}\n"
  })
}
