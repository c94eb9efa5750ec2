// These tests run the real main on a simulated machine.
import server/scenarios { becomes_true, run_command, start_command }

fn with_game(scene: fn()) { scenarios.run(main, autostart: false, scene) }

test "each move is answered before the next is typed" with scenarios {
  with_game(() => {
    process = start_command("--seed 7")
    expect becomes_true(1s, () => process.stdout().ends_with("Your move?\n"))
    process.type_text("1+1\n")
    expect becomes_true(1s, () => process.stdout().contains("You pull 1 into 2.\nThe computer"))
    process.type_text("quit\n")
    expect process.wait_for_exit(1s) == 0
  })
}

test "the end of the input quits" with scenarios {
  with_game(() => {
    run = run_command("", input: "2\n")
    expect run.exit_code == 0
    expect run.stdout.ends_with("Your move?\nYou hang up your apron. Come again!\n")
  })
}

test "the program stays after the shop closes, until you quit or the input ends" with scenarios {
  with_game(() => {
    moves = "2\n5\n10\n30\n32\n25\n12\n"
    run = run_command("--level master --seed 12", input: moves + each("", "quit\n", "q\nundo\n"))
    expect run.exit_code == 0
    expect run.stdout.ends_with("Undo, retry N, history or quit?\n{screen.farewell}\n")
  })
}

test "a game's number deals it again" with scenarios {
  with_game(() => {
    fresh = run_command("", input: "2\n3\n4\n5\n").stdout
    seed = fresh.replace(",", " ").words().get(5) else panic("the title has the number")
    expect run_command("--seed {seed}", input: "2\n3\n4\n5\n").stdout == fresh
  })
}

test "a seed may be negative, and a line may have capitals, CR LF or no ending" with scenarios {
  with_game(() => {
    lines = "PULL 1,Retry -1,retry 99999999999999999999,Fold 2 50,51,History,UNDO,1+1"
    run = run_command("--seed -5", input: lines.replace(",", "\r\n"))
    expect run.exit_code == 0
    expect run.stdout.split_text("Your move?\n").map(reply => "{reply.cut_text("\n\n").0.trim()}")
      == [
        "Pull, Fold and Serve: game -5, against the cook",
        "You pull 1 into 2.\nThe computer folds 2 and 1 into 3.",
        "You haven't played round -1.",
        "You haven't played round 99999999999999999999.",
        "50 isn't on the board.",
        "51 is too thick to lift. The largest bundle is 50.",
        "Round 1: you 2, computer 3",
        "Back to round 1.",
        "You pull 1 into 2.\nThe computer folds 2 and 1 into 3.",
        screen.farewell,
      ]
    expect run.stdout.contains("\nOrders      13  17  24  26  35  40  45  48  private 41\n")
  })
}

test "a wrong option exits with 2" with scenarios {
  with_game(() => {
    run = run_command("--level wizard")
    expect run.exit_code == 2 and run.stdout == "" and run.stderr.contains("apprentice")
    expect run_command("--seed soon").exit_code == 2
  })
}
