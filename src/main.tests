// Samples and helpers for the tests in scenes/, which run the real main on a simulated machine.
// They're here because only this file can name `main`.
import sim
import server/scenarios { CommandResult, main_host, read_file_bytes, run_command, write_file }

pub const polynesian = "((Samoan,(Māori,Hawaiʻi)Eastern)Nuclear,(Tongan,Niuean)Tongic)Polynesian;\n"
pub const malaita = "('''Are''are','Sa''a',(Lau,Kwaio))Malaita;\n"
pub const samples = "{polynesian}{malaita}"

pub const old_tree = "(A,B)Old;\n"

// It fills several pages, so that a small change's journal doesn't hold all of it.
pub const new_tree = "({"Samoan".repeat(4000)},Tongan)New;\n"

pub const sample_batch = """
  # Is Samoan closer to Niuean than Tongan is?
  move 1/Samoan before 1/Tongan

  move 1/Tongan before 1/Eastern\r
  delete "2/Sa'a"\n
  """

pub const candidates = """
  ((Samoan,('Rapa Nui',(Māori,Hawaiian))Eastern)Nuclear,(Tongan,Niuean)Tongic)Polynesian;
  ((Niuean,Tongan),((((Hawaiian,Māori)),'Rapa Nui'),Samoan,));
  ((Samoan,(Tongan,Niuean)),((Māori,'Rapa Nui'),Hawaiian));
  (((Samoan,Tongan),Niuean),(Hawaiian,Māori,'Rapa Nui'));
  (Māori,Hawaiian)Eastern;
  """

// Runs a test's commands on a machine that has no store yet.
pub fn with_machine(scene: fn()) { scenarios.run(main, autostart: false, scene) }

// Here the store s has just these trees, and so does the file `trees`.
pub fn with_trees(text: Str, scene: fn()) {
  with_machine(() => {
    new_store("s", text)
    scene()
  })
}

pub fn with_samples(scene: fn()) { with_trees(samples, scene) }

// Adds the trees by way of the file `trees`.
pub fn new_store(store: Str, text: Str) {
  write_file("trees", text)
  expect output_of("init", store: store) == ""
  _ = output_of("add trees", store: store)
}

// What a command prints. It has to succeed, with no warning.
pub fn output_of(command: Str, input: Str = "", store: Str = "s") -> Text {
  // The simulated machine takes arguments in the form that the real one gives them to main.
  outcome = run_command(system.decode_file_name("{store} {command}"), input)
  expect outcome == CommandResult { stdout: outcome.stdout }
  outcome.stdout
}

pub fn expect_failure(command: Str, exit_code: Int, message: Str, input: Str = "") {
  before = pages_of("s")
  expect run_command("s {command}", input)
    == CommandResult { exit_code, stderr: "famtree: {message}\n" }
  expect pages_of("s") == before and journal_of("s") is none
}

pub fn pages_of(store: Str) -> List<u8> {
  read_file_bytes("{store}/pages") else panic("the store exists")
}

pub fn journal_of(store: Str) -> List<u8>? { read_file_bytes("{store}/journal") }

// The store also has to pass its check, and have no leftover files.
pub fn trees_in(store: Str) -> Text {
  names = main_host().run_function(() => io.list_names("./{store}") catch e { panic("{e}") })
  expect names.all(name => name is "pages" | "journal")
  _ = output_of("check", store: store)
  output_of("print", store: store)
}

// Makes a change whose copy out of the journal fails, so that the journal stays.
pub fn leave_journal(command: Str, input: Str = "", store: Str = "s") {
  main_host().edit_disk(disk => { disk.syncs_before_failure = 2 })
  expect run_command("{store} {command}", input).exit_code == 0
  main_host().edit_disk(disk => { disk.syncs_before_failure = none })
}

// Pauses a command on s before each of its file operations in turn, and runs `meanwhile` there.
// Returns both results, or none if the command had already ended.
pub fn pause_at_each_operation<T: Owned>(
  command: Str,
  input: Str,
  meanwhile: concurrent fn() -> T,
) -> (CommandResult, T)? {
  last_operation = 90
  operation = each(1..=last_operation)
  (outcome, interruption) = sim.pause_at_file_operation(
    operation,
    1m,
    () => run_command("s {command}", input),
    _ => meanwhile(),
  )

  expect interruption is none or operation < last_operation
  (outcome, try interruption)
}
