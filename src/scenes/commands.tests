// Adding trees and reading them, with any names, and the exit codes that all commands share.
import shlex
import server/scenarios { CommandResult, run_command, write_file }
import ../main { expect_failure, malaita, output_of, pages_of, samples, with_samples, with_trees }

test "trees are added and printed back" with scenarios {
  with_samples(() => {
    expect output_of("add - --drop-lengths", "\u{feff}(a:1, b:2);") == "added tree 3\n"
    expect output_of("add -") == "added no trees\n"
    expect output_of("print") == "{samples}(a,b);\n"
  })
}

test "one byte order mark is dropped from a file or a pipe, by add and by batch" with scenarios {
  with_trees("", () => {
    write_file("marked", "\u{feff}\u{feff}Lau;")
    write_file("batch", "\u{feff}group 1 Malaita\n")
    expect output_of("add marked") == "added tree 1\n"
    expect output_of("batch batch") == "made 1 change\n"
    expect output_of("batch -", "\u{feff}group 1 Oceanic\n") == "made 1 change\n"
    expect output_of("print") == "(('\u{feff}Lau')Malaita)Oceanic;\n"
  })
}

test "a name that starts like a byte order mark is copied whole" with scenarios {
  with_samples(() => {
    _ = output_of("add -", "'\u{feff}Lau';")
    _ = output_of("add -", output_of("print 3"))
    expect output_of("find \u{feff}Lau") == "3:1\n4:1\n"
  })
}

// ASCII's punctuation, and characters that text handling is apt to drop or replace.
const odd_chars =
  " !\"#$%&'()*+,-./:;<=>?@[\\]^_`\{|}~\u{a0}\u{301}\u{2028}\u{feff}\u{fffd}\u{10fe80}\u{10ffff}"

fn odd_names() -> List<Text> {
  odd_chars.char_list().flat_map(odd => ["{odd}", "{odd}a", "a{odd}", "a{odd}{odd}b"].list())
}

test "any name survives being printed and added again" with scenarios {
  with_samples(
    () => for name in odd_names() {
      _ = output_of("add -", "'{name.replace("'", "''")}';")
      _ = output_of("add -", output_of("print 3"))
      expect output_of("show 4") == "node: 4:1\nname: {name}\ndepth: 0\nnodes: 1\n"
      expect output_of("consensus --from 3") == output_of("print 3")
      _ = output_of("batch -", "delete 4\ndelete 3\n")
    }
  )
}

test "a name in the last private-use plane can be typed" with scenarios {
  with_samples(() => {
    _ = output_of("batch -", "rename 2/Lau \u{10fe80}\n")
    expect output_of("print 2:3") == "\u{10fe80};\n"
  })
}

test "any name can be set, found and addressed, as an argument or in a batch" with scenarios {
  with_samples(
    () => for name in odd_names() {
      quoted = shlex.quote(name)
      _ = output_of("change rename 2:3 -- {quoted}")
      expect output_of("find -- {quoted}") == "2:3\n"
      expect output_of("support --list -- {quoted}") == "2:3\n"
      _ = output_of("batch -", "group 2/{quoted} -- {quoted}\ndelete 2:3\n")
      expect output_of("show 2/{quoted}")
        == "node: 2:3\nname: {name}\nparent: 2:5\ndepth: 2\nnodes: 1\n"
    }
  )
}

test "a node is found by its name or its number" with scenarios {
  with_samples(() => {
    expect output_of("print 2") == malaita
    expect output_of("print 1/Eastern") == "(Māori,Hawaiʻi)Eastern;\n"
    expect output_of(`find "Sa'a"`) == "2:2\n" and output_of("print 2:2") == "'Sa''a';\n"
    expect output_of("show 1/Tongic")
      == "node: 1:8\nname: Tongic\nparent: 1:9\ndepth: 1\nnodes: 3\n"
    expect output_of("show 2") == "node: 2:6\nname: Malaita\ndepth: 0\nnodes: 6\n"

    _ = output_of("add -", "(Lau,Laulasi,Lau,a/b);")
    expect output_of("find Lau") == "2:3\n3:1\n3:3\n" and output_of("find Basque") == ""
    expect output_of("print 3/a/b") == "a/b;\n"
    expect_failure(
      "print 3/Lau",
      1,
      "3/Lau could be any of 2 nodes, so give one's number, as in 3:1",
    )
    for node in ["0", "4", "1:0", "1:10", "2/Samoan"] {
      expect_failure("print {node}", 1, "there's no node {node}")
    }
  })
}

test "only nodes of one tree have a common ancestor" with scenarios {
  with_samples(() => {
    expect output_of("ancestor 1/Hawaiʻi 1/Samoan") == output_of("show 1/Nuclear")
    expect output_of("ancestor 1/Māori 1/Nuclear") == output_of("show 1/Nuclear")
    expect run_command("s ancestor 2/Lau 2/Kwaio --count-reads") == CommandResult {
      stdout: "node: 2:5\nparent: 2:6\ndepth: 1\nnodes: 3\n",
      stderr: "pages read: 2\n",
    }

    expect_failure("ancestor 1/Samoan 2/Lau", 1, "1/Samoan and 2/Lau are in different trees")
  })
}

test "wherever a file of trees is cut, its whole trees are added or none" with scenarios {
  cut = samples.bytes[..each(0..samples.size)]
  with_trees("", () => {
    outcome = run_command("s add -", cut)
    is_whole = cut.is_empty() or cut.trim_end().ends_with(";")
    expect outcome.exit_code == if is_whole { 0 } else { 1 }
    expect output_of("print").trim_end().bytes == if is_whole { cut.trim_end() } else { [] }
  })
}

test "check prints the store's sizes" with scenarios {
  with_samples(() => {
    _ = output_of("add -", "(,,);".repeat(4000))
    expect output_of("check")
      == "trees: 4002\nnodes: 16015\npages: 1 of shape, 1 of names, 0 free\nshape bits per node: 2.05\n"
  })
}

test "each kind of failure has its exit code" with scenarios {
  with_samples(() => {
    expect_failure("add -", 1, "line 2, byte 2: a `)` has no `(`", input: "a;\nb);")
    expect run_command("s fell").exit_code == 2
    expect_failure("add absent", 3, `"absent": no such file or folder`)
    expect run_command("s init").exit_code == 3 and run_command("absent print").exit_code == 3
    expect output_of("print") == samples

    var pages = pages_of("s")
    pages[4096 + 6] ^= 2
    write_file("s/pages", pages)
    for command in ["print", "check", "add trees"] {
      expect_failure(command, 3, "the store is damaged: page 1 has the wrong checksum")
    }

    expect_failure("batch -", 3, "the store is damaged: page 1 has the wrong checksum", "prune 1\n")
  })
}
