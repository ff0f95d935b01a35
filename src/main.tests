// These tests run the real main on a simulated machine.
import shlex
import sim
import server/scenarios { CommandResult, main_host, read_file_bytes, run_command, write_file }

pub const polynesian = "((Samoan,(Māori,Hawaiʻi)Eastern)Nuclear,(Tongan,Niuean)Tongic)Polynesian;\n"
pub const malaita = "('''Are''are','Sa''a',(Lau,Kwaio))Malaita;\n"
pub const samples = "{polynesian}{malaita}"

pub const old_tree = "(A,B)Old;\n"

// It fills several pages, so that a small change's journal doesn't hold all of it.
pub const new_tree = "({"Samoan".repeat(4000)},Tongan)New;\n"

pub const sample_batch = """
  # Is Samoan closer to Niuean than Tongan is?
  move 1/Samoan before 1/Tongan

  move 1/Tongan before 1/Eastern\r
  delete "2/Sa'a"\n
  """

pub const candidates = """
  ((Samoan,('Rapa Nui',(Māori,Hawaiian))Eastern)Nuclear,(Tongan,Niuean)Tongic)Polynesian;
  ((Niuean,Tongan),((((Hawaiian,Māori)),'Rapa Nui'),Samoan,));
  ((Samoan,(Tongan,Niuean)),((Māori,'Rapa Nui'),Hawaiian));
  (((Samoan,Tongan),Niuean),(Hawaiian,Māori,'Rapa Nui'));
  (Māori,Hawaiian)Eastern;
  """

// Runs a test's commands on a machine that has no store yet.
pub fn with_machine(scene: fn()) { scenarios.run(main, autostart: false, scene) }

// Here the store s has just these trees, and so does the file `trees`.
pub fn with_trees(text: Str, scene: fn()) {
  with_machine(() => {
    new_store("s", text)
    scene()
  })
}

pub fn with_samples(scene: fn()) { with_trees(samples, scene) }

// Adds the trees by way of the file `trees`.
pub fn new_store(store: Str, text: Str) {
  write_file("trees", text)
  expect output_of("init", store: store) == ""
  _ = output_of("add trees", store: store)
}

// What a command prints. It has to succeed, with no warning.
pub fn output_of(command: Str, input: Str = "", store: Str = "s") -> Text {
  // The simulated machine takes arguments in the form that the real one gives them to main.
  outcome = run_command(system.decode_file_name("{store} {command}"), input)
  expect outcome == CommandResult { stdout: outcome.stdout }
  outcome.stdout
}

pub fn expect_failure(command: Str, exit_code: Int, message: Str, input: Str = "") {
  before = pages_of("s")
  expect run_command("s {command}", input)
    == CommandResult { exit_code, stderr: "famtree: {message}\n" }
  expect pages_of("s") == before and journal_of("s") is none
}

pub fn pages_of(store: Str) -> List<u8> {
  read_file_bytes("{store}/pages") else panic("the store exists")
}

pub fn journal_of(store: Str) -> List<u8>? { read_file_bytes("{store}/journal") }

// The store also has to pass its check, and have no leftover files.
pub fn trees_in(store: Str) -> Text {
  names = main_host().run_function(() => io.list_names("./{store}") catch e { panic("{e}") })
  expect names.all(name => name is "pages" | "journal")
  _ = output_of("check", store: store)
  output_of("print", store: store)
}

// Makes a change whose copy out of the journal fails, so that the journal stays.
pub fn leave_journal(command: Str, input: Str = "", store: Str = "s") {
  main_host().edit_disk(disk => { disk.syncs_before_failure = 2 })
  expect run_command("{store} {command}", input).exit_code == 0
  main_host().edit_disk(disk => { disk.syncs_before_failure = none })
}

// Pauses a command on s before each of its file operations in turn, and runs `meanwhile` there.
// Returns both results, or none if the command had already ended.
pub fn pause_at_each_operation<T: Owned>(
  command: Str,
  input: Str,
  meanwhile: concurrent fn() -> T,
) -> (CommandResult, T)? {
  last_operation = 90
  operation = each(1..=last_operation)
  (outcome, interruption) = sim.pause_at_file_operation(
    operation,
    1m,
    () => run_command("s {command}", input),
    _ => meanwhile(),
  )

  expect interruption is none or operation < last_operation
  (outcome, try interruption)
}

test "trees are added and printed back" with scenarios {
  with_samples(() => {
    expect output_of("add - --drop-lengths", "\u{feff}(a:1, b:2);") == "added tree 3\n"
    expect output_of("add -") == "added no trees\n"
    expect output_of("print") == "{samples}(a,b);\n"
  })
}

test "one byte order mark is dropped from a file or a pipe, by add and by batch" with scenarios {
  with_trees("", () => {
    write_file("marked", "\u{feff}\u{feff}Lau;")
    write_file("batch", "\u{feff}group 1 Malaita\n")
    expect output_of("add marked") == "added tree 1\n"
    expect output_of("batch batch") == "made 1 change\n"
    expect output_of("batch -", "\u{feff}group 1 Oceanic\n") == "made 1 change\n"
    expect output_of("print") == "(('\u{feff}Lau')Malaita)Oceanic;\n"
  })
}

test "a name that starts like a byte order mark is copied whole" with scenarios {
  with_samples(() => {
    _ = output_of("add -", "'\u{feff}Lau';")
    _ = output_of("add -", output_of("print 3"))
    expect output_of("find \u{feff}Lau") == "3:1\n4:1\n"
  })
}

// ASCII's punctuation, and characters that text handling is apt to drop or replace.
const odd_chars =
  " !\"#$%&'()*+,-./:;<=>?@[\\]^_`\{|}~\u{a0}\u{301}\u{2028}\u{feff}\u{fffd}\u{10fe80}\u{10ffff}"

fn odd_names() -> List<Text> {
  odd_chars.char_list().flat_map(odd => ["{odd}", "{odd}a", "a{odd}", "a{odd}{odd}b"].list())
}

test "any name survives being printed and added again" with scenarios {
  with_samples(
    () => for name in odd_names() {
      _ = output_of("add -", "'{name.replace("'", "''")}';")
      _ = output_of("add -", output_of("print 3"))
      expect output_of("show 4") == "node: 4:1\nname: {name}\ndepth: 0\nnodes: 1\n"
      expect output_of("consensus --from 3") == output_of("print 3")
      _ = output_of("batch -", "delete 4\ndelete 3\n")
    }
  )
}

test "a name in the last private-use plane can be typed" with scenarios {
  with_samples(() => {
    _ = output_of("batch -", "rename 2/Lau \u{10fe80}\n")
    expect output_of("print 2:3") == "\u{10fe80};\n"
  })
}

test "any name can be set, found and addressed, as an argument or in a batch" with scenarios {
  with_samples(
    () => for name in odd_names() {
      quoted = shlex.quote(name)
      _ = output_of("change rename 2:3 -- {quoted}")
      expect output_of("find -- {quoted}") == "2:3\n"
      expect output_of("support --list -- {quoted}") == "2:3\n"
      _ = output_of("batch -", "group 2/{quoted} -- {quoted}\ndelete 2:3\n")
      expect output_of("show 2/{quoted}")
        == "node: 2:3\nname: {name}\nparent: 2:5\ndepth: 2\nnodes: 1\n"
    }
  )
}

test "a node is found by its name or its number" with scenarios {
  with_samples(() => {
    expect output_of("print 2") == malaita
    expect output_of("print 1/Eastern") == "(Māori,Hawaiʻi)Eastern;\n"
    expect output_of(`find "Sa'a"`) == "2:2\n" and output_of("print 2:2") == "'Sa''a';\n"
    expect output_of("show 1/Tongic")
      == "node: 1:8\nname: Tongic\nparent: 1:9\ndepth: 1\nnodes: 3\n"
    expect output_of("show 2") == "node: 2:6\nname: Malaita\ndepth: 0\nnodes: 6\n"

    _ = output_of("add -", "(Lau,Laulasi,Lau,a/b);")
    expect output_of("find Lau") == "2:3\n3:1\n3:3\n" and output_of("find Basque") == ""
    expect output_of("print 3/a/b") == "a/b;\n"
    expect_failure(
      "print 3/Lau",
      1,
      "3/Lau could be any of 2 nodes, so give one's number, as in 3:1",
    )
    for node in ["0", "4", "1:0", "1:10", "2/Samoan"] {
      expect_failure("print {node}", 1, "there's no node {node}")
    }
  })
}

test "only nodes of one tree have a common ancestor" with scenarios {
  with_samples(() => {
    expect output_of("ancestor 1/Hawaiʻi 1/Samoan") == output_of("show 1/Nuclear")
    expect output_of("ancestor 1/Māori 1/Nuclear") == output_of("show 1/Nuclear")
    expect run_command("s ancestor 2/Lau 2/Kwaio --count-reads") == CommandResult {
      stdout: "node: 2:5\nparent: 2:6\ndepth: 1\nnodes: 3\n",
      stderr: "pages read: 2\n",
    }

    expect_failure("ancestor 1/Samoan 2/Lau", 1, "1/Samoan and 2/Lau are in different trees")
  })
}

test "wherever a file of trees is cut, its whole trees are added or none" with scenarios {
  cut = samples.bytes[..each(0..samples.size)]
  with_trees("", () => {
    outcome = run_command("s add -", cut)
    is_whole = cut.is_empty() or cut.trim_end().ends_with(";")
    expect outcome.exit_code == if is_whole { 0 } else { 1 }
    expect output_of("print").trim_end().bytes == if is_whole { cut.trim_end() } else { [] }
  })
}

test "check prints the store's sizes" with scenarios {
  with_samples(() => {
    _ = output_of("add -", "(,,);".repeat(4000))
    expect output_of("check")
      == "trees: 4002\nnodes: 16015\npages: 1 of shape, 1 of names, 0 free\nshape bits per node: 2.05\n"
  })
}

test "each kind of failure has its exit code" with scenarios {
  with_samples(() => {
    expect_failure("add -", 1, "line 2, byte 2: a `)` has no `(`", input: "a;\nb);")
    expect run_command("s fell").exit_code == 2
    expect_failure("add absent", 3, `"absent": no such file or folder`)
    expect run_command("s init").exit_code == 3 and run_command("absent print").exit_code == 3
    expect output_of("print") == samples

    var pages = pages_of("s")
    pages[4096 + 6] ^= 2
    write_file("s/pages", pages)
    for command in ["print", "check", "add trees"] {
      expect_failure(command, 3, "the store is damaged: page 1 has the wrong checksum")
    }

    expect_failure("batch -", 3, "the store is damaged: page 1 has the wrong checksum", "prune 1\n")
  })
}
