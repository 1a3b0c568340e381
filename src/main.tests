// These tests run the real main on a simulated machine.
import server/scenarios { becomes_true, run_command, start_command }

test "each line is answered before the next is typed" with scenarios {
  scenarios.run(main, autostart: false, () => {
    process = start_command("")
    expect becomes_true(1s, () => process.stdout().contains("In the lift:"))
    process.type_text("2 1\n")
    expect becomes_true(1s, () => process.stdout().contains("Only if it is washed."))
    process.type_bytes([0xff, '\n'])
    expect becomes_true(1s, () => process.stdout().contains("can't make that out"))
    process.type_text("quit\n")
    expect process.wait_for_exit(1s) == 0
  })
}

test "the game ends with its input, and takes no arguments" with scenarios {
  scenarios.run(main, autostart: false, () => {
    ended = run_command("", input: "next\r\nnext")
    expect ended.exit_code == 0 and ended.stdout.contains("WEDNESDAY EVENING")
    expect not run_command("", input: "quit\nnext\n").stdout.contains("TUESDAY")
    expect run_command("--help").stdout.contains("usage")

    refused = run_command("prunes")
    expect refused.exit_code == 2 and refused.stdout == "" and refused.stderr.contains("operands")
  })
}

test "the program prints one game's response to each line, and nothing else" with scenarios {
  lines: List<Str> = [
    "5 1", "", "prunes", "6 2", "6 3", " ", "help", "next", "read 2", "notes", "quit",
  ]
  var game = Game.new(), transcript = "{game.opening()}\n\n"
  for line in lines { transcript.add("{game.respond(line)}\n\n") }
  scenarios.run(main, autostart: false, () => {
    ended = run_command("", input: lines.join("\n"))
    expect ended.exit_code == 0 and ended.stderr == ""
    expect ended.stdout == transcript
  })
}
