// These tests run the real main on a simulated machine.
import server/scenarios { becomes_true, run_command, start_command }

fn with_game(scene: fn()) { scenarios.run(main, autostart: false, scene) }

test "each move is answered before the next is typed" with scenarios {
  with_game(() => {
    process = start_command("--seed 7")
    expect becomes_true(1s, () => process.stdout().ends_with("Your move?\n"))
    process.type_text("1+1\n")
    expect becomes_true(1s, () => process.stdout().contains("You pull 1 into 2.\nThe computer"))
    process.type_text("quit\n")
    expect process.wait_for_exit(1s) == 0
  })
}

test "the end of the input quits" with scenarios {
  with_game(() => {
    run = run_command("", input: "2\n")
    expect run.exit_code == 0
    expect run.stdout.ends_with("Your move?\nYou hang up your apron. Come again!\n")
  })
}

test "the program stays after the shop closes, until you quit or the input ends" with scenarios {
  with_game(() => {
    moves = "2\n5\n10\n30\n32\n25\n12\n"
    run = run_command("--level master --seed 12", input: moves + each("", "quit\n", "q\nundo\n"))
    expect run.exit_code == 0
    expect run.stdout.ends_with("Undo, retry N, history or quit?\n{screen.farewell}\n")
  })
}

test "a game's number deals it again" with scenarios {
  with_game(() => {
    fresh = run_command("", input: "2\n3\n4\n5\n").stdout
    seed = fresh.replace(",", " ").words().get(5) else panic("the title has the number")
    expect run_command("--seed {seed}", input: "2\n3\n4\n5\n").stdout == fresh
  })
}

test "a wrong option exits with 2" with scenarios {
  with_game(() => {
    expect run_command("--level wizard").exit_code == 2
    expect run_command("--seed soon").exit_code == 2
  })
}
