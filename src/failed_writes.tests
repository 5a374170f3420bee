// The whole program after a write has failed: its warning, and each way of ending it.
import json
import server/scenarios { read_file, remove_file, set_disk_fault, write_file }
import ./app { Progress }
import ./machine { Window, move_folder }
import ./main as program
import ./saving { Save }
import ./screens { Screen, edge_at, figures, rivals_turn, square_at, standing, turns }

test "if a write fails, play goes on with a warning until a later change is saved" with scenarios {
  run_as_written()
  scenarios.run(program.main, autostart: false, () => {
    var window = Window.open("--match 9 --garden 18446744073709551615 --save F")
    title = "The Hedge Grows Back  garden 18446744073709551615, cunning rival"
    good = read_file("F")
    set_disk_fault(each(scenarios.DiskFault.full, scenarios.DiskFault.error))
    warned = window.press(" ")
    expect warned.text.lines()[0] == "{title} Not being saved"
      and warned.text.contains("2 steps left")
    expect standing(warned.text) == "First to 9 wins: You 0, Rival 0 / Race 1: you go first"

    // Neither the rules nor aiming is a change.
    set_disk_fault(:ok)
    for key in ["?", "?", "\r", "u"] { expect window.press(key).text.contains("Not being saved") }
    expect read_file("F") == good

    expect window.press(" ").text.lines()[0] == title
    window.quit()
    window = Window.open("--save F")
    expect window.picture().text.contains("1 step left")
    window.quit()
  })
}

// The exit status if play has been saved, and if it hasn't.
table Exit | if_saved: Int | if_lost: Int {
  q        | 0             | 1
  ctrl_c   | 130           | 130
  term     | 143           | 143
  hup      | 129           | 129
}

fn end(window: Window, exit: Exit) -> Int? {
  match exit {
    :q => window.process.type_text("q")
    :ctrl_c => window.process.type_text("\x03")
    :term => window.process.signal(:term)
    :hup => window.process.signal(:hup)
  }

  window.process.wait_for_exit(4s)
}

fn three_turns_with_the_folder_away() -> Window {
  write_file("D/other", "")
  var window = Window.open("--garden 7 --save D/F")
  move_folder("D", "away")
  expect window.press(turns([0; 3]) + rivals_turn).warns()
  window
}

type Cover = nothing | rules | small_window

fn cover_race(edit window: Window, cover: Cover) {
  match cover {
    :nothing => {}
    :rules => expect window.press("?").text.contains("How to play")
    :small_window => {
      window.process.resize(79, 22)
      expect window.wait(1s).text.contains("The garden needs")
    }
  }
}

test "however it ends, it saves the play that a failed write left out" with scenarios {
  run_as_written()
  exit = each(Exit.all)
  scenarios.run(program.main, autostart: false, () => {
    var window = three_turns_with_the_folder_away()
    cover_race(edit window, each(Cover.all))
    move_folder("away", "D")
    expect end(window, exit) == exit.if_saved and window.process.stderr() == ""

    window = Window.open("--save D/F")
    resumed = window.picture()
    expect resumed.squares_marked("@") == [square_at(0, 3)]
      and resumed.text.contains("3 steps left")
    expect resumed.squares_marked("&") == [square_at(10, 3)]
    expect figures(resumed.text, "@@ You", 0).starts_with("1 of 5")
    expect figures(resumed.text, "&& Rival", 0).starts_with("2 of 5")
    expect resumed.edges_marked("▓▓") == [edge_at((8, 8), (9, 8))]
    window.quit()
  })
}

test "however it ends, it says so if play still can't be saved" with scenarios {
  run_as_written()
  exit = each(Exit.all)
  scenarios.run(program.main, autostart: false, () => {
    var window = three_turns_with_the_folder_away()
    cover_race(edit window, each(Cover.all))
    expect end(window, exit) == exit.if_lost
    expect window.process.stderr()
      == "hedge: couldn't save the latest play to D/F: no such file or folder\n"

    move_folder("away", "D")
    var resumed = Window.open("--save D/F"), fresh = Window.open("--garden 7")
    expect resumed.picture() == fresh.picture()
    resumed.quit()
    fresh.quit()
  })
}

test "with no terminal, it says that too, and still reports a failed write" with scenarios {
  run_as_written()
  scenarios.run(program.main, autostart: false, () => {
    set_disk_fault(:error_after(1))
    ended = scenarios.run_command("--save F")
    [first, second] = ended.stderr.lines() else panic("it printed {ended.stderr}")
    expect ended.exit_code == 1 and first.starts_with("hedge: can't use the terminal: ")
    expect second.starts_with("hedge: couldn't save the latest play to F: ")
  })
}

test "if the last write didn't fail, or there was none, ending writes nothing" with scenarios {
  run_as_written()
  exit = each(Exit.all)
  scenarios.run(program.main, autostart: false, () => {
    Window.open("--garden 7 --save F").quit()
    var window = Window.open("--save F")
    _ = window.press(each("", " "))
    if each(false, true) { remove_file("F") } else { write_file("F", "hello") }
    left = read_file("F")
    expect end(window, exit) == exit.if_saved and window.process.stderr() == ""
    expect read_file("F") == left
  })
}

// The play in F's JSON, which isn't replayed. Returns none if F is missing or holds something else.
fn decoded_progress() -> Progress? {
  (json.decode_saved<Save>(try read_file("F")) catch _ { return none }).progress
}

table Play | keys: Str {
  step     | " "
  back     | "u"
  turn     | "\r\r     "
  again    | "R"
}

type Event = play(Play) | fill_disk | fail_last_sync | mend_disk | overwrite | remove

test "whatever has gone wrong, it ends with its play in the file, or says that it isn't" (
  events: [Event; 8],
  exit: Exit,
) with scenarios {
  run_as_written()
  scenarios.run(program.main, autostart: false, () => {
    var window = Window.open("--garden 7 --save F"), unsaved = Screen.new(7)
    var is_disk_working = true, is_overwritten = false
    for event in events {
      match event {
        :play(play) => _ = (window.press(play.keys), unsaved.press(play.keys))
        :fill_disk => set_disk_fault(:full, optional: true)
        :fail_last_sync => set_disk_fault(:error_after(1), optional: true)
        :mend_disk => set_disk_fault(:ok)
        :overwrite => write_file("F", "hello")
        :remove => remove_file("F")
      }

      if event is :fill_disk | :fail_last_sync | :mend_disk {
        is_disk_working = event == :mend_disk
      }

      if event is :overwrite | :remove { is_overwritten = event == :overwrite }
    }

    had_failed = window.picture().warns()
    before = read_file("F")
    status = end(window, exit)
    if window.process.stderr() == "" {
      expect status == exit.if_saved
      if had_failed { expect decoded_progress() == unsaved.state.progress() }
    } else {
      expect status == exit.if_lost and had_failed and (is_overwritten or not is_disk_working)
      expect window.process.stderr().starts_with("hedge: couldn't save the latest play to F: ")
    }

    if is_overwritten or not had_failed { expect read_file("F") == before }
    if not had_failed and decoded_progress() is some(saved) {
      expect saved == unsaved.state.progress()
    }
  })
}

test "a signal at any moment of a write, even the last one, loses nothing that was shown"
    with scenarios {
  run_as_written()
  key = each(" ", "q")
  delay = 10ms * each(0..10)
  scenarios.run(program.main, autostart: false, () => {
    var window = Window.open("--garden 7 --save F")
    set_disk_fault(:full)
    expect window.press(" ").warns()
    set_disk_fault(:slow(30ms))
    window.process.type_text(key)
    scenarios.wait(delay)

    // Closing a terminal can send two.
    for _ in 0..2 {
      window.process.signal(:hup)
      scenarios.wait(10ms)
    }

    expect window.process.wait_for_exit(4s) is not none and window.process.stderr() == ""
    steps_shown = if window.process.terminal_output().contains("1 step left") { 2 } else { 1 }
    expect decoded_progress() is some(saved) and saved.moves.size >= steps_shown
  })
}
