// Journals beside their own pages, and beside others, as when a backup is copied over a store.
import io
import random
import server/scenarios { CommandResult, main_host, remove_file, run_command, write_file }
import ../main {
  journal_of, leave_journal, new_tree, old_tree, output_of, pages_of, pause_at_each_operation,
  polynesian, samples, trees_in, with_machine, with_trees,
}

// Every command refuses the journal in s, and moving it aside brings back these trees.
fn expect_stray_journal(trees: Str) {
  before = (pages_of("s"), journal_of("s"))
  for command in ["print", "check", "consensus", "add -", "change delete 9", "batch -"] {
    expect run_command("s {command}") == CommandResult {
      exit_code: 3,
      stderr: "famtree: s/journal wasn't written for the pages beside it, so move it aside to use them\n",
    }
  }

  expect (pages_of("s"), journal_of("s")) == before
  remove_file("s/journal")
  expect trees_in("s") == trees
}

test "a restored backup isn't overwritten by a leftover journal" with scenarios {
  good = "(Samoan,Tongan)Good;\n"
  added = each(polynesian, samples.repeat(120))
  with_trees(good, () => {
    backup = pages_of("s")
    _ = output_of("add -", added)
    leave_journal("add -", added)
    write_file("s/pages", backup)
    expect_stray_journal(good)
  })
}

// Some of these undo each other, keep the file's size, or change nothing.
table Step  | arguments: Str        | input: Str {
  add_small | "add -"               | polynesian
  add_large | "add -"               | new_tree
  swap      | "change swap 1/A 1/B" | ""
  rename    | "change rename 1/A A" | ""
  empty     | "batch -"             | ""
  regroup   | "batch -"             | "group 1/A G\nungroup 1/G\n"
}

type History = List<Step> where it.size <= 4

// Makes a store, and returns its pages and its trees before each step and after the last.
fn states_of(store: Str, history: History) -> List<(List<u8>, Text)> {
  _ = output_of("init", store: store)
  var states: List<(List<u8>, Text)> = [(pages_of(store), "")]
  _ = output_of("add -", old_tree, store)
  for step in history {
    states.push((pages_of(store), trees_in(store)))
    _ = output_of(step.arguments, step.input, store)
  }

  states.push((pages_of(store), trees_in(store)))
  states
}

test "a journal is refused by the other states of its store, and by every other store" (
  history: History,
  last: Step,
) with scenarios {
  with_machine(() => {
    (own, twins) = (states_of("s", history), states_of("twin", history))
    just_before = pages_of("s")
    leave_journal(last.arguments, last.input)
    journal = journal_of("s") else panic("it was left")
    _ = output_of("change swap 1/A 1/B")
    later = (pages_of("s"), trees_in("s"))
    for (pages, trees) in own.filter(((pages, _)) => pages != just_before) + twins + [later] {
      write_file("s/pages", pages)
      write_file("s/journal", journal)
      expect_stray_journal(trees)
    }
  })
}

// What a copy that was cut short may leave in one of the disk's sectors.
type Sector = old | new | torn | garbled

test "a store's own journal is recovered, however far its copying got" (
  history: History,
  last: Step,
  seed: u32,
) with scenarios {
  with_machine(() => {
    _ = states_of("s", history)
    before = pages_of("s")
    leave_journal(last.arguments, last.input)
    journal = journal_of("s") else panic("it was left")
    trees = trees_in("s")
    _ = output_of("batch -")
    after = pages_of("s")

    var rng = random.new(seed), pages = copy after
    for at in 0..before.size by 512 {
      if before[at..at + 512] == after[at..at + 512] { continue }
      (sector, tear) = (Sector.all[rng.below(Sector.all.size)], at + rng.below(128))
      for index in at..at + 512 {
        pages[index] = match sector {
          :old => before[index]
          :new => after[index]
          :torn => if index < tear { after[index] } else { before[index] }
          :garbled => u8(rng.below(256))
        }
      }
    }

    pages.truncate(before.size + rng.below(after.size - before.size + 1))
    write_file("s/pages", pages)
    write_file("s/journal", journal)
    expect trees_in("s") == trees
    _ = output_of("batch -")
    expect pages_of("s") == after and journal_of("s") is none
  })
}

test "a backup that's copied over a running change's pages is left as it is" with scenarios {
  with_trees(old_tree, () => {
    backup = pages_of("s")
    _ = output_of("change swap 1/A 1/B")
    (outcome, was_copied) = pause_at_each_operation("add -", "First;", () => {
      // Nothing but a lock could stop a copy out of the journal that's under way.
      if journal_of("s") is not none { return false }
      main_host().run_function(() => {
        io.open_to_write("s/pages").write_at(0, backup) catch e { panic("{e}") }
      })

      true
    }) else return

    if not was_copied { return }
    remove_file("s/journal")
    expect trees_in("s") == old_tree
      or (outcome.exit_code == 0 and trees_in("s") == "{old_tree}First;\n")
  })
}
