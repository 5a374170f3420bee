// Stops and resumes the whole program, on a simulated machine with a terminal and a disk.
import server/scenarios { read_file, set_disk_fault, write_file }
import ./app { App }
import ./machine { Window }
import ./main as program
import ./matches { Match }
import ./screens {
  Screen, edge_at, figures, lose_garden_7, rivals_turn, square_at, standing, turns,
}

test "a turn's steps can be taken back after resuming, and aiming isn't kept" with scenarios {
  run_as_written()
  scenarios.run(program.main, autostart: false, () => {
    var window = Window.open("--garden 7 --save F")
    expect read_file("F") is not none
    expect window.press("   \t").edges_marked("<>") == [edge_at((0, 3), (0, 4))]
    window.quit()

    window = Window.open("--save F")
    resumed = window.picture()
    expect resumed.squares_marked("@") == [square_at(0, 3)]
    expect figures(resumed.text, "@@ You", 0).starts_with("1 of 5")
    expect resumed.edges_marked("<>") == [edge_at((0, 3), (1, 3))]
    expect not resumed.text.contains("First to") and not resumed.text.contains("Race")

    back = window.press("u")
    expect back.squares_marked("@") == [square_at(0, 2)] and back.text.contains("1 step left")
    expect figures(back.text, "@@ You", 0).starts_with("0 of 5")
    start = window.press("uu")
    expect start.squares_marked("@") == [square_at(0, 0)] and start.text.contains("3 steps left")
    expect window.press("u").text == start.text
    expect window.press(" \r").status() == "Choose a hedge to cut."
    window.quit()

    window = Window.open("--save F")
    expect window.picture().squares_marked("@") == [square_at(0, 1)]
    expect window.picture().status() == "Your turn: 2 steps left, and then a cut."
    window.quit()
    expect_refusal("--save F --match 2", 2, "--match")
  })
}

// A refusal is one line, before the screen opens, and leaves F as it was.
fn expect_refusal(arguments: Str, exit_code: Int, named: Str) {
  before = read_file("F")
  process = scenarios.start_command(arguments, has_terminal: true)
  expect process.wait_for_exit(1s) == exit_code
  expect process.stderr().lines().size == 1 and process.stderr().contains(named)
  expect not process.terminal_output().contains("\x1b") and read_file("F") == before
}

const match_command = "--match 2 --garden 7 --save F"

test "a finished race or match resumes as finished, but not with other options" with scenarios {
  run_as_written()
  scenarios.run(program.main, autostart: false, () => {
    var window = Window.open(match_command)
    _ = window.press(lose_garden_7)
    for _ in 0..2 {
      window.quit()
      window = Window.open(match_command)
      expect standing(window.picture().text) == "First to 2 wins: You 0, Rival 1 / Race 1"
      expect window.picture().status() == "Your rival has collected every statue, and wins."
    }

    expect standing(window.press("n").text).ends_with("Race 2: your rival goes first")
    finished = window.press(rivals_turn + turns([0; 8]) + rivals_turn).text
    expect finished.contains("Your rival won the match 0–2.") and finished.contains("garden 8,")
    window.quit()

    expect_refusal("--save F --garden 8", 2, "--garden")
    expect_refusal("--save F --rival gentle", 2, "--rival")
    expect_refusal("--save F --match 3", 2, "--match")
    for arguments in [match_command, "--save F", "--save F --rival cunning"] {
      window = Window.open(arguments)
      expect window.picture().text == finished
      window.quit()
    }
  })
}

test "a match ends the same if it's stopped and resumed after every move" with scenarios {
  run_as_written()
  set_time_limit(120s)
  scenarios.run(program.main, autostart: false, () => {
    var one_sitting = Screen.new(7, :cunning, Match.new(2))
    while not one_sitting.text().contains("won the match") {
      // The rival's preview isn't kept, so it takes a second Space to get its cut.
      has_steps = one_sitting.state.race.steps_left > 0
      keys = match one_sitting.state.phase() {
        :walking | :watching => if has_steps { " " } else { "  " }
        :aiming => "\r"
        :over => "n"
      }

      var window = Window.open(match_command)
      expect window.picture().text.trim_end() == one_sitting.text().trim_end()
      expect window.press(keys).text.trim_end() == one_sitting.press(keys).trim_end()
      window.quit()
    }

    expect one_sitting.text().contains("Your rival won the match 0–2.")
  })
}

// What this screen would show after quitting and resuming.
fn resumed_text(screen: Screen) -> Text {
  var resumed = Screen.new(0)
  resumed.state = App.resume(screen.state.progress()) else panic("its own moves were refused")
  resumed.text()
}

test "killed at any moment, it has saved all that the screen has shown" with scenarios {
  run_as_written()

  // These are a step, a step taken back, a cut, and the rival's step and cut.
  (earlier, key) = each(("", " "), (" ", "u"), ("\r", "\r"), ("\r\r", " "), ("\r\r    ", " "))
  delay = 10ms * each(0..10)
  scenarios.run(program.main, autostart: false, () => {
    var window = Window.open(match_command), one_sitting = Screen.new(7, :cunning, Match.new(2))
    before = window.press(earlier).text
    _ = one_sitting.press(earlier)
    unaimed = resumed_text(one_sitting)
    after = one_sitting.press(key)
    set_disk_fault(:slow(30ms), optional: true)
    window.process.type_text(key)
    shown = window.wait(delay).text
    window.process.signal(:kill)
    set_disk_fault(:ok)

    window = Window.open(match_command)
    resumed = window.picture().text
    expect resumed.trim_end() == after.trim_end()
      or (shown == before and resumed.trim_end() == unaimed.trim_end())
  })
}

test "killed as it previews its cut, the rival takes no more steps" with scenarios {
  run_as_written()
  scenarios.run(program.main, autostart: false, settings: ["COLORTERM=truecolor"], () => {
    var window = Window.open("--garden 7 --save F")
    _ = window.press(turns([1]))
    previewing = window.wait(1200ms)
    expect previewing.squares_marked("&") == [square_at(10, 5)]
    expect figures(previewing.text, "&& Rival", 0).starts_with("1 of 5")
    expect previewing.edges_marked("<>") == [edge_at((10, 4), (10, 5))]
    expect previewing.edges_marked("XX") == [edge_at((7, 2), (7, 3))]
    expect figures(previewing.text, "@@ You", 1) == "4 → 4 the same"
    expect figures(previewing.text, "&& Rival", 1) == "13 → 4 9 fewer"
    window.process.signal(:kill)

    window = Window.open("--garden 7 --save F")
    resumed = window.picture()
    youngest = resumed.on_edge(edge_at((0, 3), (0, 4)))
    expect youngest.style.background == :rgb(255, 255, 255)
    expect resumed.edges_marked("▓▓") == [edge_at((3, 5), (3, 6))]
    expect window.press("u").text == resumed.text
    expect window.wait(300ms).text == previewing.text and window.wait(1s).text == previewing.text
    cut = window.wait(500ms)
    expect cut.squares_marked("&") == [square_at(10, 5)] and cut.text.contains("3 steps left")
    expect cut.edges_marked("▓▓") == [edge_at((7, 2), (7, 3))]
    window.quit()
  })
}

test "a file keeps its gentle rival, and its random garden" with scenarios {
  run_as_written()
  scenarios.run(program.main, autostart: false, () => {
    var window = Window.open("--rival gentle --save F")
    first = window.picture().text
    window.quit()
    window = Window.open(each("--save F", "--rival gentle --save F"))
    expect window.picture().text == first and first.contains("gentle rival")
    window.quit()
  })
}

test "a file that began in a random garden resumes with that number, and no other" with scenarios {
  run_as_written()
  scenarios.run(program.main, autostart: false, () => {
    var window = Window.open("--save F")
    left = window.press(" ")
    window.quit()
    garden = left.text.cut_text("garden ").1?.cut(',').0.to_u64() else panic("there's no title")

    window = Window.open("--garden {garden} --save F")
    expect window.picture() == left
    window.quit()
    expect_refusal("--garden {garden + 1} --save F", 2, "--garden")
  })
}

test "a match that has gone past the last garden resumes by the one it began in" with scenarios {
  run_as_written()
  command = "--garden 18446744073709551615 --match 2 --save F"
  scenarios.run(program.main, autostart: false, () => {
    var window = Window.open(command)
    expect window.press(turns([0; 13]) + rivals_turn).status().ends_with("and wins.")
    _ = window.press("n")
    window.quit()

    window = Window.open(command)
    resumed = window.picture().text
    expect resumed.contains("garden 0,")
    expect standing(resumed) == "First to 2 wins: You 0, Rival 1 / Race 2: your rival goes first"
    window.quit()
    expect_refusal("--garden 0 --save F", 2, "--garden")
  })
}

test "a bad match makes no file, and a bad file is refused" with scenarios {
  run_as_written()
  scenarios.run(program.main, autostart: false, () => {
    expect_refusal("--match 1 --save F", 2, "--match")
    expect_refusal("--match 10 --save F", 2, "--match")
    expect read_file("F") is none

    Window.open(match_command).quit()
    good = read_file("F") else panic("no file was made")
    for contents in ["", "hello", good[..good.size / 2]] {
      write_file("F", contents)
      expect_refusal("--save F", 1, "resume F:")
    }

    write_file("folder/other", "kept")
    expect_refusal("--save folder", 1, "resume folder:")
    expect_refusal("--save nowhere/F", 1, "use nowhere/F:")
    expect read_file("folder/other") == "kept" and read_file("nowhere/F") is none
  })
}
