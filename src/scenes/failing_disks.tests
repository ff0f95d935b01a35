// Changes that meet a kill, a power cut or a failing disk.
import server/scenarios { check_all_or_nothing, main_host, run_command, write_file }
import ../main { malaita, output_of, sample_batch, samples, with_samples }

test "when syncs start to fail, the exit code says whether the change was made" with scenarios {
  // The journal is synced first, then the folder, and then the pages.
  (good_syncs, exit_code, survivor) = each((0, 3, samples), (1, 4, malaita), (2, 0, malaita))
  with_samples(() => {
    main_host().edit_disk(disk => { disk.syncs_before_failure = good_syncs })
    expect run_command("s change delete 1").exit_code == exit_code
    expect output_of("print") == survivor
  })
}

test "whatever fails, all of a file's trees are added or none" with scenarios {
  with_samples(() => {
    write_file("many", samples.repeat(120))
    check_all_or_nothing("s add many", reads: ["s print"])
  })
}

test "whatever fails, a move happens whole or not at all" with scenarios {
  with_samples(() => {
    _ = output_of("add -", samples.repeat(120))
    check_all_or_nothing("s change move 1/Nuclear under 200", reads: ["s print", "s check"])
  })
}

test "whatever fails, a swap happens whole or not at all" with scenarios {
  with_samples(() => {
    _ = output_of("add -", samples.repeat(120))
    check_all_or_nothing("s change swap 1/Nuclear 200", reads: ["s print", "s check"])
  })
}

test "whatever fails, a batch happens whole or not at all" with scenarios {
  with_samples(() => check_all_or_nothing("s batch -", sample_batch, reads: ["s print", "s check"]))
}
