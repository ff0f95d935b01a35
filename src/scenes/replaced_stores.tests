// Stores that are removed, renamed or relinked while they're in use.
import file_details
import io
import server/scenarios { CommandResult, main_host, start_command }
import ../main {
  leave_journal, new_store, new_tree, old_tree, pause_at_each_operation, trees_in, with_machine,
}

// The ways for the store `new` to take the name `s`. What's left of the other is then in `old`.
table Replacement | keeps_old: Bool | moves_folder: Bool {
  remove          | false           | true
  rename          | true            | true
  relink          | true            | true
  remove_files    | false           | false
  remove_pages    | false           | false
  rename_pages    | true            | false
}

fn Replacement.prepare(self) {
  new_store("s", old_tree)
  new_store("new", new_tree)

  // A folder brings a waiting journal with it, so that a command that mixes up the two stores has
  // one to misread, overwrite or remove. Where only `pages` moves, it would be left behind.
  if @moves_folder { leave_journal("change rename 1 New", store: "new") }

  if self is :relink {
    main_host().run_function(() => {
      (io.rename("s", "old"), file_details.make_symlink("old", "s")) catch e { panic("{e}") }
    })
  }
}

fn Replacement.apply(self) {
  match self {
    :remove => io.remove_tree("s")
    :rename => io.rename("s", "old")
    :relink => io.remove("s")
    :remove_files => for name in io.list_names("s") { io.remove("s/{name}") }
    :remove_pages => {}
    :rename_pages => {
      io.make_folders("old")
      io.rename("s/pages", "old/pages")
    }
  }

  match self {
    :remove | :rename => io.rename("new", "s")
    :relink => file_details.make_symlink("new", "s")
    :remove_files | :remove_pages | :rename_pages => io.rename("new/pages", "s/pages")
  }
}

// Replaces the store before each of a command's file operations in turn. A rival starts there and
// then, and has to succeed. Returns the command's outcome and the trees that the rival added, or
// none if the command had already ended.
fn replace_during(replacement: Replacement, command: Str) -> (CommandResult, Text)? {
  (rival, added) = each(("s add -", "Second;\n"), ("s check", ""))
  replacement.prepare()
  (outcome, process) = try pause_at_each_operation(command, "First;", () => {
    main_host().run_function(() => replacement.apply() catch e { panic("{e}") })
    started = start_command(rival, piped_input: added.bytes)
    _ = started.wait_for_exit(1s)
    started
  })

  expect process.wait_for_exit(1m) == 0 and process.stderr() == ""
  (outcome, added)
}

test "however its store is replaced, a change is made to one store or none, and says which"
    with scenarios {
  set_time_limit(120s)
  replacement = each(Replacement.all)
  with_machine(() => {
    (outcome, added) = replace_during(replacement, "add -") else return
    expect outcome.exit_code is 0 | 3

    first = if outcome.exit_code == 0 { "First;\n" } else { "" }
    current = trees_in("s")
    went_to_old = current == "{new_tree}{added}"
    expect went_to_old
      or current == "{new_tree}{first}{added}"
      or current == "{new_tree}{added}{first}"
    if replacement.keeps_old {
      expect trees_in("old") == if went_to_old { "{old_tree}{first}" } else { old_tree }
    }
  })
}

test "however its store is replaced, a reader prints the trees of one store" with scenarios {
  set_time_limit(120s)
  replacement = each(Replacement.all)
  with_machine(() => {
    (outcome, added) = replace_during(replacement, "print") else return

    // It may have looked in the old folder once that was empty.
    missing = "famtree: \"s/pages\": no such file or folder\n"
    if replacement is :remove and outcome == CommandResult { exit_code: 3, stderr: missing } {
      return
    }

    expect outcome == CommandResult { stdout: outcome.stdout }
    expect [old_tree, new_tree, "{new_tree}{added}"].has(outcome.stdout)
  })
}
