// These tests run the real main on a simulated machine.
import shlex
import sim
import server/scenarios { CommandResult, main_host, read_file_bytes, run_command, write_file }

pub const polynesian = "((Samoan,(Māori,Hawaiʻi)Eastern)Nuclear,(Tongan,Niuean)Tongic)Polynesian;\n"
pub const malaita = "('''Are''are','Sa''a',(Lau,Kwaio))Malaita;\n"
pub const samples = "{polynesian}{malaita}"

pub const old_tree = "(A,B)Old;\n"

// It fills several pages, so that a small change's journal doesn't hold all of it.
pub const new_tree = "({"Samoan".repeat(4000)},Tongan)New;\n"

pub const sample_batch = """
  # Is Samoan closer to Niuean than Tongan is?
  move 1/Samoan before 1/Tongan

  move 1/Tongan before 1/Eastern\r
  delete "2/Sa'a"\n
  """

pub const candidates = """
  ((Samoan,('Rapa Nui',(Māori,Hawaiian))Eastern)Nuclear,(Tongan,Niuean)Tongic)Polynesian;
  ((Niuean,Tongan),((((Hawaiian,Māori)),'Rapa Nui'),Samoan,));
  ((Samoan,(Tongan,Niuean)),((Māori,'Rapa Nui'),Hawaiian));
  (((Samoan,Tongan),Niuean),(Hawaiian,Māori,'Rapa Nui'));
  (Māori,Hawaiian)Eastern;
  """

// Runs a test's commands on a machine that has no store yet.
pub fn with_machine(scene: fn()) { scenarios.run(main, autostart: false, scene) }

// Here the store s has just these trees, and so does the file `trees`.
pub fn with_trees(text: Str, scene: fn()) {
  with_machine(() => {
    new_store("s", text)
    scene()
  })
}

pub fn with_samples(scene: fn()) { with_trees(samples, scene) }

// Adds the trees by way of the file `trees`.
pub fn new_store(store: Str, text: Str) {
  write_file("trees", text)
  expect output_of("init", store: store) == ""
  _ = output_of("add trees", store: store)
}

// What a command prints. It has to succeed, with no warning.
pub fn output_of(command: Str, input: Str = "", store: Str = "s") -> Text {
  // The simulated machine takes arguments in the form that the real one gives them to main.
  outcome = run_command(system.decode_file_name("{store} {command}"), input)
  expect outcome == CommandResult { stdout: outcome.stdout }
  outcome.stdout
}

pub fn expect_failure(command: Str, exit_code: Int, message: Str, input: Str = "") {
  before = pages_of("s")
  expect run_command("s {command}", input)
    == CommandResult { exit_code, stderr: "famtree: {message}\n" }
  expect pages_of("s") == before and journal_of("s") is none
}

pub fn pages_of(store: Str) -> List<u8> {
  read_file_bytes("{store}/pages") else panic("the store exists")
}

pub fn journal_of(store: Str) -> List<u8>? { read_file_bytes("{store}/journal") }

// The store also has to pass its check, and have no leftover files.
pub fn trees_in(store: Str) -> Text {
  names = main_host().run_function(() => io.list_names("./{store}") catch e { panic("{e}") })
  expect names.all(name => name is "pages" | "journal")
  _ = output_of("check", store: store)
  output_of("print", store: store)
}

// Makes a change whose copy out of the journal fails, so that the journal stays.
pub fn leave_journal(command: Str, input: Str = "", store: Str = "s") {
  main_host().edit_disk(disk => { disk.syncs_before_failure = 2 })
  expect run_command("{store} {command}", input).exit_code == 0
  main_host().edit_disk(disk => { disk.syncs_before_failure = none })
}

// Pauses a command on s before each of its file operations in turn, and runs `meanwhile` there.
// Returns both results, or none if the command had already ended.
pub fn pause_at_each_operation<T: Owned>(
  command: Str,
  input: Str,
  meanwhile: concurrent fn() -> T,
) -> (CommandResult, T)? {
  last_operation = 90
  operation = each(1..=last_operation)
  (outcome, interruption) = sim.pause_at_file_operation(
    operation,
    1m,
    () => run_command("s {command}", input),
    _ => meanwhile(),
  )

  expect interruption is none or operation < last_operation
  (outcome, try interruption)
}

test "trees are added and printed back" with scenarios {
  with_samples(() => {
    expect output_of("add - --drop-lengths", "\u{feff}(a:1, b:2);") == "added tree 3\n"
    expect output_of("add -") == "added no trees\n"
    expect output_of("print") == "{samples}(a,b);\n"
  })
}

test "one byte order mark is dropped from a file or a pipe, by add and by batch" with scenarios {
  with_trees("", () => {
    write_file("marked", "\u{feff}\u{feff}Lau;")
    write_file("batch", "\u{feff}group 1 Malaita\n")
    expect output_of("add marked") == "added tree 1\n"
    expect output_of("batch batch") == "made 1 change\n"
    expect output_of("batch -", "\u{feff}group 1 Oceanic\n") == "made 1 change\n"
    expect output_of("print") == "(('\u{feff}Lau')Malaita)Oceanic;\n"
  })
}

test "a name that starts like a byte order mark is copied whole" with scenarios {
  with_samples(() => {
    _ = output_of("add -", "'\u{feff}Lau';")
    _ = output_of("add -", output_of("print 3"))
    expect output_of("find \u{feff}Lau") == "3:1\n4:1\n"
  })
}

// ASCII's punctuation, and characters that text handling is apt to drop or replace.
const odd_chars =
  " !\"#$%&'()*+,-./:;<=>?@[\\]^_`\{|}~\u{a0}\u{301}\u{2028}\u{feff}\u{fffd}\u{10fe80}\u{10ffff}"

fn odd_names() -> List<Text> {
  odd_chars.char_list().flat_map(odd => ["{odd}", "{odd}a", "a{odd}", "a{odd}{odd}b"].list())
}

test "any name survives being printed and added again" with scenarios {
  with_samples(
    () => for name in odd_names() {
      _ = output_of("add -", "'{name.replace("'", "''")}';")
      _ = output_of("add -", output_of("print 3"))
      expect output_of("show 4") == "node: 4:1\nname: {name}\ndepth: 0\nnodes: 1\n"
      expect output_of("consensus --from 3") == output_of("print 3")
      _ = output_of("batch -", "delete 4\ndelete 3\n")
    }
  )
}

test "a name in the last private-use plane can be typed" with scenarios {
  with_samples(() => {
    _ = output_of("batch -", "rename 2/Lau \u{10fe80}\n")
    expect output_of("print 2:3") == "\u{10fe80};\n"
  })
}

test "any name can be set, found and addressed, as an argument or in a batch" with scenarios {
  with_samples(
    () => for name in odd_names() {
      quoted = shlex.quote(name)
      _ = output_of("change rename 2:3 -- {quoted}")
      expect output_of("find -- {quoted}") == "2:3\n"
      expect output_of("support --list -- {quoted}") == "2:3\n"
      _ = output_of("batch -", "group 2/{quoted} -- {quoted}\ndelete 2:3\n")
      expect output_of("show 2/{quoted}")
        == "node: 2:3\nname: {name}\nparent: 2:5\ndepth: 2\nnodes: 1\n"
    }
  )
}

test "a node is found by its name or its number" with scenarios {
  with_samples(() => {
    expect output_of("print 2") == malaita
    expect output_of("print 1/Eastern") == "(Māori,Hawaiʻi)Eastern;\n"
    expect output_of(`find "Sa'a"`) == "2:2\n" and output_of("print 2:2") == "'Sa''a';\n"
    expect output_of("show 1/Tongic")
      == "node: 1:8\nname: Tongic\nparent: 1:9\ndepth: 1\nnodes: 3\n"
    expect output_of("show 2") == "node: 2:6\nname: Malaita\ndepth: 0\nnodes: 6\n"

    _ = output_of("add -", "(Lau,Laulasi,Lau,a/b);")
    expect output_of("find Lau") == "2:3\n3:1\n3:3\n" and output_of("find Basque") == ""
    expect output_of("print 3/a/b") == "a/b;\n"
    expect_failure(
      "print 3/Lau",
      1,
      "3/Lau could be any of 2 nodes, so give one's number, as in 3:1",
    )
    for node in ["0", "4", "1:0", "1:10", "2/Samoan"] {
      expect_failure("print {node}", 1, "there's no node {node}")
    }
  })
}

test "only nodes of one tree have a common ancestor" with scenarios {
  with_samples(() => {
    expect output_of("ancestor 1/Hawaiʻi 1/Samoan") == output_of("show 1/Nuclear")
    expect output_of("ancestor 1/Māori 1/Nuclear") == output_of("show 1/Nuclear")
    expect run_command("s ancestor 2/Lau 2/Kwaio --count-reads") == CommandResult {
      stdout: "node: 2:5\nparent: 2:6\ndepth: 1\nnodes: 3\n",
      stderr: "pages read: 2\n",
    }

    expect_failure("ancestor 1/Samoan 2/Lau", 1, "1/Samoan and 2/Lau are in different trees")
  })
}

test "a branch moves with its names, within a tree or between trees" with scenarios {
  with_samples(() => {
    expect output_of("change move 1/Eastern before 1/Niuean") == "moved to 1:6\n"
    expect output_of("print 1")
      == "((Samoan)Nuclear,(Tongan,(Māori,Hawaiʻi)Eastern,Niuean)Tongic)Polynesian;\n"
    expect output_of("change move 2:5 under 1/Samoan") == "moved to 1:3\n"
    expect output_of("change prune 1/Tongic") == "pruned to 3:6\n"
    expect output_of("change move 2 after 3") == "moved to 3:3\n"
    expect output_of("print").lines() == [
      "((((Lau,Kwaio))Samoan)Nuclear)Polynesian;",
      "(Tongan,(Māori,Hawaiʻi)Eastern,Niuean)Tongic;",
      "('''Are''are','Sa''a')Malaita;",
    ]
  })
}

test "a branch is regrafted onto an edge, by group, move and ungroup" with scenarios {
  with_samples(() => {
    expect output_of("change group 1/Tongan") == "grouped under 1:7\n"
    _ = output_of("change move 1/Samoan after 1/Tongan")
    expect output_of("change ungroup 1/Nuclear") == "ungrouped\n"
    expect output_of("change rename 1:6 'West Polynesian'") == "renamed 1:6\n"
    expect output_of("print 1")
      == "((Māori,Hawaiʻi)Eastern,((Tongan,Samoan)'West Polynesian',Niuean)Tongic)Polynesian;\n"
    expect run_command("s change rename 1 'a\tb'").exit_code == 2
  })
}

test "trees from another program's file are rearranged, searched and printed" with scenarios {
  with_trees("", () => {
    write_file(
      "trees.nwk",
      """
        [&R] ((Samoan:0.1,('Rapa Nui':0.2,(Māori,Hawaiian):0.3)Eastern)Nuclear,
          ('Tongan',Niuean)Tongic:1e-2)Polynesian;
        {malaita}
        """,
    )
    expect output_of("add trees.nwk --drop-lengths") == "added trees 1 to 2\n"
    expect_failure(
      "change move 1/Nuclear under 1/Māori",
      1,
      "a node can't move into its own subtree",
    )

    batch = "group 1/Tongan West\nmove 1/Samoan after 1/Tongan\nungroup 1/Nuclear\nprune 2:5\n"
    expect output_of("batch -", batch) == "made 4 changes\n"
    expect output_of(`change move 3 before "2/Sa'a"`) == "moved to 2:4\n"
    expect output_of("ancestor 1/Samoan 1/Niuean")
      == "node: 1:10\nname: Tongic\nparent: 1:11\ndepth: 1\nnodes: 5\n"
    expect output_of(`find "Sa'a"`) == "2:5\n"
    expect output_of("print").lines() == [
      "(('Rapa Nui',(Māori,Hawaiian))Eastern,((Tongan,Samoan)West,Niuean)Tongic)Polynesian;",
      "('''Are''are',(Lau,Kwaio),'Sa''a')Malaita;",
    ]
  })
}

test "a store can be emptied and filled again" with scenarios {
  with_samples(() => {
    expect output_of("change delete 1") == "deleted 9 nodes\n" and output_of("print 1") == malaita
    _ = output_of("change delete 1")
    expect output_of("check") == "trees: 0\nnodes: 0\npages: 0 of shape, 0 of names, 2 free\n"
    expect output_of("add trees") == "added trees 1 to 2\n"
    expect output_of("print") == samples and pages_of("s").size == 3 * 4096
  })
}

test "a move into a node's own descendants is refused" with scenarios {
  with_samples(
    () => for place in ["under 1/Nuclear", "under 1/Māori", "before 1/Samoan", "after 1/Eastern"] {
      expect_failure("change move 1/Nuclear {place}", 1, "a node can't move into its own subtree")
    }
  )
}

test "branches and roots trade places, one swap at a time or in a batch" with scenarios {
  tree = "((Samoan,(Māori,Hawaiian)Eastern)Nuclear,(Tongan,Niuean)Tongic)Polynesian;\n"
  with_trees("{tree}{tree}(Fijian,Rotuman)Central;\n", () => {
    expect output_of("change swap 2/Eastern 2/Tongan") == "swapped to 2:6 and 2:2\n"
    expect output_of("change swap 3 1:1") == "swapped to 1:3 and 3:1\n"
    expect output_of("change swap 1/Niuean 1:9") == "swapped to 1:9 and 1:9\n"
    expect output_of("batch -", "swap 1/Tongic 1/Nuclear\nswap 2 3\nswap 3/Samoan 1/Eastern\n")
      == "made 3 changes\n"
    expect_failure(
      "batch -",
      1,
      "line 2: there's no node 2/Nobody",
      input: "swap 1 2\nswap 2/Tongan 2/Nobody\n",
    )
    expect output_of("print").lines() == [
      "((Tongan,Niuean)Tongic,((Fijian,Rotuman)Central,Samoan)Nuclear)Polynesian;", "Samoan;",
      "(((Māori,Hawaiian)Eastern,Tongan)Nuclear,((Māori,Hawaiian)Eastern,Niuean)Tongic)Polynesian;",
    ]
  })
}

test "swapping two roots exchanges their trees' numbers" with scenarios {
  with_samples(() => {
    expect output_of("change swap 1 2") == "swapped to 2:9 and 1:6\n"
    expect output_of("print") == "{malaita}{polynesian}"
  })
}

test "swapping a node with itself changes nothing" with scenarios {
  with_samples(() => {
    before = pages_of("s")
    expect output_of("change swap 1/Eastern 1:4") == "swapped to 1:4 and 1:4\n"
    expect output_of("batch -", "swap 2 2/Malaita\n") == "made 1 change\n"
    expect pages_of("s") == before
  })
}

test "a swap needs two nodes, neither of which is below the other" with scenarios {
  with_samples(() => {
    for pair in ["1/Nuclear 1/Samoan", "1/Hawaiʻi 1/Nuclear", "1 1/Tongic", "2/Kwaio 2"] {
      expect_failure("change swap {pair}", 1, "a node can't move into its own subtree")
    }

    for pair in ["1 3", "3 1", "3 3"] {
      expect_failure("change swap {pair}", 1, "there's no node 3")
    }

    for nodes in ["1", "1 2 1", "1 Lau"] {
      expect run_command("s change swap {nodes}").exit_code == 2
    }

    expect run_command("s change --help").stdout.contains("swap NODE OTHER")
  })
}

test "a batch makes its changes in order" with scenarios {
  with_samples(() => {
    expect output_of("batch -", sample_batch) == "made 3 changes\n"
    expect output_of("print 1")
      == "((Tongan,(Māori,Hawaiʻi)Eastern)Nuclear,(Samoan,Niuean)Tongic)Polynesian;\n"
    expect output_of(`find "Sa'a"`) == ""
  })
}

test "a batch's line may end with an escaped space" with scenarios {
  with_samples(() => {
    _ = output_of("batch -", "rename 2/Lau Lau\\ \n")
    expect output_of("print 2:3") == "'Lau ';\n"
  })
}

test "one refused line undoes its whole batch" with scenarios {
  (line, reason) = each(
    ("move 1 under 1/Samoan", "a node can't move into its own subtree"),
    ("swap 1/Samoan 1", "a node can't move into its own subtree"),
    ("prune 3", "there's no node 3"),
    ("delete 2/Sa'a", "a quote is left open"),
    ("print 1", "unknown command print"),
  )
  with_samples(
    () => expect_failure("batch -", 1, "line 6: {reason}", input: "{sample_batch}{line}\n")
  )
}

fn expect_unfinished(script: Str, line: Int) {
  expect_failure(
    "batch -",
    1,
    "line {line}: it has no line ending, so the batch may be cut short",
    script,
  )
}

test "a batch has to end with a line feed, unless it's empty" with scenarios {
  languages = "Samoan,Tongan,Niuean,Māori,Hawaiian,Tahitian,Tuvaluan,Tokelauan,Rarotongan,Marquesan,Mangarevan"
  with_trees("({languages},Rapa)Polynesian;\n(Fijian,Rotuman);\n", () => {
    expect_unfinished("delete 1", 1)
    expect_unfinished("delete 2\n# and then", 2)
    expect_unfinished("delete 9\n ", 2)
    write_file("cut.txt", "rename 2/Fijian Bauan\n\ndelete 1:1")
    expect_failure(
      "batch cut.txt",
      1,
      "line 3: it has no line ending, so the batch may be cut short",
    )
    for empty in ["", "\u{feff}"] { expect output_of("batch -", empty) == "made 0 changes\n" }
    expect output_of("batch -", "delete 1:12\r\nrename 2 Central\r\n") == "made 2 changes\n"
    expect output_of("print") == "({languages})Polynesian;\n(Fijian,Rotuman)Central;\n"
  })
}

test "wherever a batch is cut, it makes its whole lines' changes or none" with scenarios {
  lines = ["group 1:1 Māori\r\n", "\n", "# Why?\n", "group 1:12 # Lau\n", "group 1:1 'a b'\n"]
  script = lines.join("")
  cut = script.bytes[..each(1..=script.size)]
  with_trees("({",".repeat(20)});", () => {
    before = output_of("print")
    outcome = run_command("s batch -", cut)
    whole = cut.count(byte => byte == '\n')
    if cut == lines[..whole].join("").bytes {
      made = lines[..whole].count(line => line.starts_with("group"))
      expect outcome.exit_code == 0 and output_of("print").count("(") == 1 + made
    } else {
      expect outcome.exit_code == 1 and output_of("print") == before
      expect outcome.stderr.starts_with("famtree: line {whole + 1}: it has no line ending")
    }
  })
}

test "wherever a file of trees is cut, its whole trees are added or none" with scenarios {
  cut = samples.bytes[..each(0..samples.size)]
  with_trees("", () => {
    outcome = run_command("s add -", cut)
    is_whole = cut.is_empty() or cut.trim_end().ends_with(";")
    expect outcome.exit_code == if is_whole { 0 } else { 1 }
    expect output_of("print").trim_end().bytes == if is_whole { cut.trim_end() } else { [] }
  })
}

test "check prints the store's sizes" with scenarios {
  with_samples(() => {
    _ = output_of("add -", "(,,);".repeat(4000))
    expect output_of("check")
      == "trees: 4002\nnodes: 16015\npages: 1 of shape, 1 of names, 0 free\nshape bits per node: 2.05\n"
  })
}

test "each kind of failure has its exit code" with scenarios {
  with_samples(() => {
    expect_failure("add -", 1, "line 2, byte 2: a `)` has no `(`", input: "a;\nb);")
    expect run_command("s fell").exit_code == 2
    expect_failure("add absent", 3, `"absent": no such file or folder`)
    expect run_command("s init").exit_code == 3 and run_command("absent print").exit_code == 3
    expect output_of("print") == samples

    var pages = pages_of("s")
    pages[4096 + 6] ^= 2
    write_file("s/pages", pages)
    for command in ["print", "check", "add trees"] {
      expect_failure(command, 3, "the store is damaged: page 1 has the wrong checksum")
    }

    expect_failure("batch -", 3, "the store is damaged: page 1 has the wrong checksum", "prune 1\n")
  })
}
