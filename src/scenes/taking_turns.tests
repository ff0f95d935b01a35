// Commands that use one store at the same time.
import server/scenarios { check_concurrent, start_command }
import ../main { output_of, samples, with_samples }

test "a command that's waiting for its input holds nobody up" with scenarios {
  with_samples(() => {
    adding = start_command("s add -")
    expect adding.wait_for_exit(1s) is none
    adding.type_text(output_of("print"))
    adding.close_input()
    expect adding.wait_for_exit(1m) == 0 and output_of("print") == samples.repeat(2)
  })
}

table Concurrent | arguments: Str {
  print          | "s print"
  add            | "s add trees"
  move           | "s change move 1/Nuclear under 1/Tongic"
  reverse_move   | "s change move 1/Tongic under 1/Nuclear"
  swap           | "s change swap 1/Tongic 2"
}

test "two commands at once act as if one ran after the other" (
  first: Concurrent,
  second: Concurrent,
) with scenarios {
  with_samples(() => check_concurrent(first.arguments, second.arguments, reads: ["s print"]))
}
