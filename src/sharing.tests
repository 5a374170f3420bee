// The whole program, while other runs and other programs change its file.
import file_details
import io
import sim
import system { FileKind }
import server/scenarios { read_file, remove_file, set_disk_fault, write_file }
import ./machine { Window, move_folder, on_disk }
import ./main as program
import ./screens { Picture, lose_garden_7, square_at, standing }

const one_step_down =
  `{"first_garden":7,"progress":{"garden":7,"temper":"cunning","moves":[{"step":11}]}}`

// Quits a run whose file, `name`, something else has changed.
fn quit_unsaved(window: Window, name: Str) {
  window.process.type_text("q")
  expect window.process.wait_for_exit(1s) == 1
  expect window.process.stderr()
    == "hedge: couldn't save the latest play to {name}: something else has changed it\n"
}

test "a forgotten window doesn't wipe out a match" with scenarios {
  run_as_written()
  scenarios.run(program.main, autostart: false, () => {
    var first = Window.open("--garden 7 --match 2 --save F"), second = Window.open("--save F")
    for key in lose_garden_7.chars { expect not first.press("{key}").warns() }
    first.quit()
    left = read_file("F")

    stepped = second.press(" ")
    expect read_file("F") == left
    expect stepped.squares_marked("@") == [square_at(0, 1)] and stepped.warns()
    for key in ["u", " ", "R"] { expect second.press(key).warns() }
    quit_unsaved(second, "F")
    expect read_file("F") == left

    var resumed = Window.open("--save F")
    expect standing(resumed.picture().text) == "First to 2 wins: You 0, Rival 1 / Race 1"
    resumed.quit()
  })
}

test "another file is left alone, and saving goes on once the save is back or gone" with scenarios {
  run_as_written()
  scenarios.run(program.main, autostart: false, () => {
    var window = Window.open("--garden 7 --save F")
    _ = window.press(" ")
    kept = read_file("F") else panic("no file was made")
    write_file("F", "hello")
    expect window.press(" ").warns() and read_file("F") == "hello"

    write_file("F", kept)
    stepped = window.press(" ")
    expect stepped.squares_marked("@") == [square_at(0, 3)] and not stepped.warns()
    remove_file("F")
    expect not window.press("u").warns()
    window.quit()

    window = Window.open("--save F")
    expect window.picture().squares_marked("@") == [square_at(0, 2)]
    expect window.picture().text.contains("1 step left")
    window.quit()
  })
}

test "a folder or a pipe in the file's place is left alone, and doesn't hold up play"
    with scenarios {
  run_as_written()
  kind: FileKind = each(:folder, :pipe)
  scenarios.run(program.main, autostart: false, () => {
    var window = Window.open("--garden 7 --save F")
    remove_file("F")
    on_disk(() => {
      if kind == :folder { io.make_folders("F") } else { file_details.make_pipe("F", 0o600) }
    })

    stepped = window.press(" ")
    expect stepped.squares_marked("@") == [square_at(0, 1)] and stepped.warns()
    quit_unsaved(window, "F")
    on_disk(() => { expect io.stat("F")?.kind == kind })
  })
}

test "a run that saves through a link shares the file, and keeps the link" with scenarios {
  run_as_written()
  scenarios.run(program.main, autostart: false, () => {
    var direct = Window.open("--garden 7 --save F")
    on_disk(() => file_details.make_symlink("F", "L"))
    var linked = Window.open("--save L")
    down = linked.press(" ")
    expect down.squares_marked("@") == [square_at(0, 1)] and not down.warns()
    right = direct.press("d")
    expect right.squares_marked("@") == [square_at(1, 0)] and right.warns()

    linked.quit()
    quit_unsaved(direct, "F")
    on_disk(() => { expect file_details.link_target("L") == "F".bytes })
    expect read_file("F") == one_step_down
  })
}

test "a file that's deleted is made again by the next change, and no sooner" with scenarios {
  run_as_written()
  scenarios.run(program.main, autostart: false, () => {
    var window = Window.open("--garden 7 --save F")
    remove_file("F")
    for key in ["R", "\r", "\t", "u"] {
      expect not window.press(key).warns() and read_file("F") is none
    }

    expect not window.press(" ").warns() and read_file("F") == one_step_down
    window.quit()
  })
}

test "a write that never landed doesn't make another run's same save this run's" with scenarios {
  run_as_written()
  scenarios.run(program.main, autostart: false, () => {
    on_disk(() => io.make_folders("D"))
    var first = Window.open("--garden 7 --save D/F"), second = Window.open("--save D/F")
    move_folder("D", "away")
    expect second.press(" ").warns()
    move_folder("away", "D")
    expect not first.press(" ").warns()
    left = read_file("D/F")

    stepped = second.press(" ")
    expect stepped.squares_marked("@") == [square_at(0, 2)] and stepped.warns()
    quit_unsaved(second, "D/F")
    first.quit()
    expect read_file("D/F") == left

    var resumed = Window.open("--save D/F")
    expect resumed.picture().squares_marked("@") == [square_at(0, 1)]
    resumed.quit()
  })
}

test "a write that landed but wasn't synced isn't taken for someone else's" with scenarios {
  run_as_written()
  scenarios.run(program.main, autostart: false, () => {
    var window = Window.open("--garden 7 --save F")
    start = read_file("F")
    set_disk_fault(:error_after(1))
    expect window.press(" ").warns() and read_file("F") != start
    set_disk_fault(:ok)
    expect not window.press(" ").warns()
    window.quit()

    window = Window.open("--save F")
    expect window.picture().squares_marked("@") == [square_at(0, 2)]
    window.quit()
  })
}

test "of two changes at the same instant, one is saved and the other is warned" with scenarios {
  scenarios.run(program.main, autostart: false, () => {
    var down = Window.open("--garden 7 --save F"), right = Window.open("--save F")
    if each(false, true) { remove_file("F") }
    sim.set_max_delay(20ms)
    simulate(only: [], () => {
      down.process.type_text("s")
      right.process.type_text("d")
      scenarios.wait(5s)
    })

    saved = [down.picture(), right.picture()].filter(seen => not seen.warns())
    var resumed = Window.open("--save F")
    expect saved == [resumed.picture()] and resumed.picture().text.contains("2 steps left")
    for window in [down, right, resumed] { window.process.signal(:kill) }
  })
}

// Returns its screen once that step has been shown.
fn step_in_a_new_window() -> Picture {
  var window = Window.open("--save F")
  before = window.picture()
  window.process.type_text(" ")
  after = window.wait(3s)
  expect after.squares_marked("@") != before.squares_marked("@")
  window.process.signal(:kill)
  after
}

test "a run that's suspended as it writes doesn't freeze another, or overwrite it" with scenarios {
  run_as_written()
  operation = each(1..=40)
  scenarios.run(program.main, autostart: false, () => {
    var first = Window.open("--garden 7 --save F")
    (_, meanwhile) = sim.pause_at_file_operation(
      operation,
      1m,
      () => {
        first.process.type_text("d")
        scenarios.wait(10s)
      },
      _ => step_in_a_new_window(),
    )

    if operation == 40 { expect meanwhile is none }  // So no operation was left out.
    last_saved = if meanwhile is some(second) and not second.warns() {
      second
    } else {
      first.picture()
    }

    var resumed = Window.open("--save F")
    expect resumed.picture().text == last_saved.text
    for window in [first, resumed] { window.process.signal(:kill) }
  })
}

test "of two runs that begin a file at the same instant, one resumes the other's" with scenarios {
  scenarios.run(program.main, autostart: false, () => {
    sim.set_max_delay(20ms)
    var windows = simulate(only: [], () => {
      started = List.filled_by(2, _ => Window.start("--save F"))
      scenarios.wait(5s)
      started
    })

    // Each run chose a random garden of its own.
    windows.push(Window.open("--save F"))
    saved = windows[2].picture()
    for edit window in windows {
      expect window.picture().text == saved.text
      window.quit()
    }
  })
}
