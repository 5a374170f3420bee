// The whole program, while other runs and other programs change its file.
import server/scenarios { read_file, remove_file, set_disk_fault, write_file }
import ./main as program
import ./screens { rivals_turn, square_at, standing, turns }
import ./sittings { Window }

test "a forgotten window doesn't wipe out a match" with scenarios {
  run_as_written()
  scenarios.run(program.main, autostart: false, () => {
    var first = Window.open("--garden 7 --match 2 --save F"), second = Window.open("--save F")
    for key in (turns([0; 10]) + rivals_turn).chars { expect not first.press("{key}").warns() }
    first.quit()
    left = read_file("F")

    stepped = second.press(" ")
    expect read_file("F") == left
    expect stepped.squares_marked("@") == [square_at(0, 1)] and stepped.warns()
    for key in ["u", " ", "R"] { expect second.press(key).warns() }
    second.quit()
    expect read_file("F") == left

    var resumed = Window.open("--save F")
    expect standing(resumed.picture().text) == "First to 2 wins: You 0, Rival 1 / Race 1"
    resumed.quit()
  })
}

test "another file is left alone, and saving goes on once the save is back or gone" with scenarios {
  run_as_written()
  scenarios.run(program.main, autostart: false, () => {
    var window = Window.open("--garden 7 --save F")
    _ = window.press(" ")
    kept = read_file("F") else panic("no file was made")
    write_file("F", "hello")
    expect window.press(" ").warns() and read_file("F") == "hello"

    write_file("F", kept)
    stepped = window.press(" ")
    expect stepped.squares_marked("@") == [square_at(0, 3)] and not stepped.warns()
    remove_file("F")
    expect not window.press("u").warns()
    window.quit()

    window = Window.open("--save F")
    expect window.picture().squares_marked("@") == [square_at(0, 2)]
    expect window.picture().text.contains("1 step left")
    window.quit()
  })
}

test "a write that landed but wasn't synced isn't taken for someone else's" with scenarios {
  run_as_written()
  scenarios.run(program.main, autostart: false, () => {
    var window = Window.open("--garden 7 --save F")
    start = read_file("F")
    set_disk_fault(:error_after(1))
    expect window.press(" ").warns() and read_file("F") != start
    set_disk_fault(:ok)
    expect not window.press(" ").warns()
    window.quit()

    window = Window.open("--save F")
    expect window.picture().squares_marked("@") == [square_at(0, 2)]
    window.quit()
  })
}
