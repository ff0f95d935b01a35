// The command `batch`.
import server/scenarios { run_command, write_file }
import ../main { expect_failure, output_of, sample_batch, with_samples, with_trees }

test "a batch makes its changes in order" with scenarios {
  with_samples(() => {
    expect output_of("batch -", sample_batch) == "made 3 changes\n"
    expect output_of("print 1")
      == "((Tongan,(Māori,Hawaiʻi)Eastern)Nuclear,(Samoan,Niuean)Tongic)Polynesian;\n"
    expect output_of(`find "Sa'a"`) == ""
  })
}

test "a batch's line may end with an escaped space" with scenarios {
  with_samples(() => {
    _ = output_of("batch -", "rename 2/Lau Lau\\ \n")
    expect output_of("print 2:3") == "'Lau ';\n"
  })
}

test "one refused line undoes its whole batch" with scenarios {
  (line, reason) = each(
    ("move 1 under 1/Samoan", "a node can't move into its own subtree"),
    ("swap 1/Samoan 1", "a node can't move into its own subtree"),
    ("prune 3", "there's no node 3"),
    ("delete 2/Sa'a", "a quote is left open"),
    ("print 1", "unknown command print"),
  )
  with_samples(
    () => expect_failure("batch -", 1, "line 6: {reason}", input: "{sample_batch}{line}\n")
  )
}

fn expect_unfinished(script: Str, line: Int) {
  expect_failure(
    "batch -",
    1,
    "line {line}: it has no line ending, so the batch may be cut short",
    script,
  )
}

test "a batch has to end with a line feed, unless it's empty" with scenarios {
  languages = "Samoan,Tongan,Niuean,Māori,Hawaiian,Tahitian,Tuvaluan,Tokelauan,Rarotongan,Marquesan,Mangarevan"
  with_trees("({languages},Rapa)Polynesian;\n(Fijian,Rotuman);\n", () => {
    expect_unfinished("delete 1", 1)
    expect_unfinished("delete 2\n# and then", 2)
    expect_unfinished("delete 9\n ", 2)
    write_file("cut.txt", "rename 2/Fijian Bauan\n\ndelete 1:1")
    expect_failure(
      "batch cut.txt",
      1,
      "line 3: it has no line ending, so the batch may be cut short",
    )
    for empty in ["", "\u{feff}"] { expect output_of("batch -", empty) == "made 0 changes\n" }
    expect output_of("batch -", "delete 1:12\r\nrename 2 Central\r\n") == "made 2 changes\n"
    expect output_of("print") == "({languages})Polynesian;\n(Fijian,Rotuman)Central;\n"
  })
}

test "wherever a batch is cut, it makes its whole lines' changes or none" with scenarios {
  lines = ["group 1:1 Māori\r\n", "\n", "# Why?\n", "group 1:12 # Lau\n", "group 1:1 'a b'\n"]
  script = lines.join("")
  cut = script.bytes[..each(1..=script.size)]
  with_trees("({",".repeat(20)});", () => {
    before = output_of("print")
    outcome = run_command("s batch -", cut)
    whole = cut.count(byte => byte == '\n')
    if cut == lines[..whole].join("").bytes {
      made = lines[..whole].count(line => line.starts_with("group"))
      expect outcome.exit_code == 0 and output_of("print").count("(") == 1 + made
    } else {
      expect outcome.exit_code == 1 and output_of("print") == before
      expect outcome.stderr.starts_with("famtree: line {whole + 1}: it has no line ending")
    }
  })
}
