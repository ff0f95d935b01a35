// These tests run the real main on a simulated machine.
import server/scenarios {
  CommandResult, check_all_or_nothing, check_concurrent, read_file_bytes, run_command,
  start_command, write_file,
}

const polynesian = "((Samoan,(Māori,Hawaiʻi)Eastern)Nuclear,(Tongan,Niuean)Tongic)Polynesian;\n"
const malaita = "('''Are''are','Sa''a',(Lau,Kwaio))Malaita;\n"
const samples = "{polynesian}{malaita}"

// Runs a test's commands on a machine whose store, s, has the two samples.
fn with_store(scene: fn()) {
  scenarios.run(main, autostart: false, files: [("samples", samples)], () => {
    expect output_of("init") == ""
    expect output_of("add samples") == "added trees 1 to 2\n"
    scene()
  })
}

fn output_of(command: Str, input: Str = "") -> Text {
  outcome = run_command("s {command}", input)
  expect outcome == CommandResult { stdout: outcome.stdout }
  outcome.stdout
}

fn expect_failure(command: Str, exit_code: Int, message: Str, input: Str = "") {
  before = read_file_bytes("s/pages")
  expect run_command("s {command}", input)
    == CommandResult { exit_code, stderr: "famtree: {message}\n" }
  expect read_file_bytes("s/pages") == before and read_file_bytes("s/journal") is none
}

test "trees are added and printed back" with scenarios {
  with_store(() => {
    expect output_of("add - --drop-lengths", "\u{feff}(a:1, b:2);") == "added tree 3\n"
    expect output_of("add -") == "added no trees\n"
    expect output_of("print") == "{samples}(a,b);\n"
  })
}

test "each kind of failure has its exit code" with scenarios {
  with_store(() => {
    expect_failure("add -", 1, "line 2, byte 2: a `)` has no `(`", input: "a;\nb);")
    expect run_command("s fell").exit_code == 2
    expect_failure("add absent", 3, `"absent": no such file or folder`)
    expect run_command("s init").exit_code == 3 and run_command("absent print").exit_code == 3
    expect output_of("print") == samples

    var pages = read_file_bytes("s/pages") else panic("the store exists")
    pages[4096 + 6] ^= 2
    write_file("s/pages", pages)
    expect_failure("print", 3, "the store is damaged: page 1 has the wrong checksum")
  })
}

test "a command that's waiting for its input holds nobody up" with scenarios {
  with_store(() => {
    adding = start_command("s add -")
    expect adding.wait_for_exit(1s) is none
    adding.type_text(output_of("print"))
    adding.close_input()
    expect adding.wait_for_exit(1m) == 0 and output_of("print") == samples.repeat(2)
  })
}

table Concurrent | arguments: Str {
  print          | "s print"
  add            | "s add samples"
}

test "two commands at once act as if one ran after the other" (
  first: Concurrent,
  second: Concurrent,
) with scenarios {
  with_store(() => check_concurrent(first.arguments, second.arguments, reads: ["s print"]))
}

test "whatever fails, all of a file's trees are added or none" with scenarios {
  with_store(() => {
    write_file("many", samples.repeat(120))
    check_all_or_nothing("s add many", reads: ["s print"])
  })
}
