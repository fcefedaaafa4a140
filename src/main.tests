// Runs the real main on a simulated machine, and tests its options and exit codes. The tests of
// what it prints are in end_to_end/, by subject.
import server/scenarios { CommandResult, run_command, start_command, write_file }
import ./samples { brine, stop_bath, syrup, table_text }

// Sets up a new machine with the files "table", "shelf1", "shelf2" and so on, and passes `scene`
// the operands that name them.
fn with_files(table: Str, shelves: [Str], scene: fn(Str)) {
  names = List.filled_by(shelves.size, at => "shelf{at + 1}")
  scenarios.run(main, autostart: false, () => {
    write_file("table", table)
    for at, shelf in shelves { write_file(names[at], shelf) }
    scene("table {names.join(" ")}")
  })
}

pub fn run_shelves(table: Str, shelves: [Str], options: Str = "") -> CommandResult {
  var result: CommandResult? = none
  with_files(table, shelves, operands => { result = run_command("{operands} {options}") })
  result else panic("the command wasn't run")
}

pub fn run_shelf(table: Str, shelf: Str, options: Str = "") -> CommandResult {
  run_shelves(table, [shelf], options)
}

pub fn refused(message: Str) -> CommandResult {
  CommandResult { exit_code: 2, stderr: "darkroom: {message}\n" }
}

test "leaving out --room is like giving 20 °C or a warmer night's, whatever the table covers"
    with scenarios {
  temperatures = each("0 20 40", "0 5 10", "0 5 19.9", "20.1 25 30", "30 35 40")
  table = table_text.replace("0 20 40", temperatures)
  for (cold, room) in [("-2", "20"), ("5", "20"), ("19.9", "20"), ("20.1", "20.1"), ("35", "35")] {
    expect run_shelves(table, [brine, stop_bath], "--cold {cold}")
      == run_shelves(table, [brine, stop_bath], "--cold {cold} --room {room}")
  }
}

test "a room below the default night is refused, by the option's name" with scenarios {
  result = run_shelf(samples.hard_water_table, samples.soda, "--room 4.9")
  expect result is CommandResult { exit_code: 2, stdout: "", .. }
  expect result.stderr.contains("--room")
}

test "the exit code is 0 only if every recipe is clear" with scenarios {
  expect run_shelf(table_text, stop_bath).exit_code == 0
  expect run_shelves(table_text, [syrup, stop_bath]).exit_code == 3
  expect run_shelves(table_text, [syrup, brine, stop_bath]).exit_code == 1
}

test "a bad file or option stops the run before anything is printed" with scenarios {
  expect run_shelves(table_text, [stop_bath, ""])
    == refused("shelf2: there's no recipe in this file")
  expect run_shelf(table_text, stop_bath, "gone") == refused("gone: no such file or folder")
  expect run_shelves(table_text, []) is CommandResult { exit_code: 2, stdout: "", .. }
  expect run_shelf(table_text, stop_bath, each("--cold 1.25", "--cold x", "--room 4"))
    is CommandResult { exit_code: 2, stdout: "", .. }
}

test "a report that can't be printed isn't a success" with scenarios {
  with_files(table_text, [stop_bath], operands => {
    process = start_command(operands)
    process.close_output()
    expect process.wait_for_exit(1m) == 2
  })
}
