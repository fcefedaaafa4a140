// The darkroom command: reads a table and recipes, and prints a report on each recipe.
import cli
import io
import system
import ./constants { Celsius, Constants }
import ./constants_file
import ./dilutions { Marks }
import ./entries { Mistake }
import ./forecasts { Verdict }
import ./outlooks { Outlook }
import ./recipes { Recipe }
import ./report

// Predicts which salts will crystallize from darkroom stock solutions in the cold.
// Exits with 0 if all stay clear, 1 if any has crystals, and otherwise 3 if any is uncertain.
data Options {
  constants: cli.File,  // the table of acid and solubility constants
  recipes: Files,  // files with one or more recipes each
  cold: Celsius = 5,  // the coldest that the room gets, in °C
  room: Celsius?,  // its usual temperature, in °C (20.0 by default, or --cold if that's warmer)
  marks: Marks = 1,  // the mL between your graduate's marks, to round the water up to
  details: Bool,  // also list the dissolved ions, and how near each salt is to coming out
} where (room else cold) >= cold, "--room is below --cold"

type Files = List<cli.File> where it.size > 0

Options is cli.Cli {
  constants as "TABLE",
  recipes as "RECIPES",
  cold as "-c --cold DEGREES",
  room as "-r --room DEGREES",
  marks as "--marks ML"
}

// Why nothing, or not all of the report, was printed.
type Failure { message: Text }

fn read_file<T: Owned>(file: cli.File, parse: fn(Str) -> T fails Mistake) -> T {
  text = io.read_text(file.path()) catch e { fail Failure { message: "{e.unquoted()}" } }
  parse(text) catch mistake {
    place = if mistake.line is some(line) { "{file.text()}:{line}" } else { "{file.text()}" }
    fail Failure { message: "{place}: {mistake.message}" }
  }
}

// Reads every file before it prints anything, so a refused input never leaves half a report.
fn run(options: Options) -> List<Verdict> {
  // Every file of recipes is read, and every recipe in it is reported.
  claim if succeeds { recipes.parse.calls.size == options.recipes.size }
  claim after recipes.parse(_, _) returned found {
    fails or every recipe in found {
      any report.recipe_text(_, reported, _, _) returned _ { identical(reported, recipe) }
    }
  }

  // Each report is of its own recipe's outlook, for the temperatures and marks that were asked for.
  claim before report.recipe_text(known, recipe, outlook, _) {
    identical(
      outlook,
      Outlook(known, recipe, outlooks.expected_span(options.cold, options.room), options.marks),
    )
  }

  // The table has no say in those temperatures.
  claim before report.recipe_text(_, _, outlook, _) {
    outlook.expected.low == options.cold
      and outlook.expected.high == (options.room else max(options.cold, 20))
  }

  // Each of them is printed, and its verdict is passed on for the exit code.
  claim after report.recipe_text(_, _, outlook, _) returned text {
    if succeeds {
      result.has(outlook.verdict()) and any print(printed) returned _ { printed.ends_with(text) }
    }
  }

  known = read_file(options.constants, text => constants_file.parse(text))
  var shelf = List<Recipe>()
  for file in options.recipes {
    invariant every recipes.parse(_, _) returned found {
      every recipe in found {
        any each in shelf { identical(each, recipe) }
      }
    }

    shelf.append(read_file(file, text => recipes.parse(text, known)))
  }

  expected = outlooks.expected_span(options.cold, options.room)
  var verdicts = List<Verdict>()
  for at, recipe in shelf {
    invariant every each in shelf[..at] {
      any report.recipe_text(_, reported, _, _) returned _ { identical(reported, each) }
    }

    outlook = Outlook(known, recipe, expected, options.marks)
    gap = if verdicts.is_empty() { "" } else { "\n" }
    print(gap + report.recipe_text(known, recipe, outlook, options.details))
    verdicts.push(outlook.verdict())
  }

  verdicts
}

fn print(text: Str) {
  claim if succeeds { io.printed() == text }

  io.write_stdout(text) catch e {
    fail Failure { message: "the report is incomplete: {e.text()}" }
  }
}

fn exit_code(verdicts: [Verdict]) -> u8 {
  claim (result == 0) == verdicts.all(verdict => verdict == :clear)
  claim (result == 1) == verdicts.has(:crystals)

  if verdicts.has(:crystals) { 1 } else if verdicts.has(:uncertain) { 3 } else { 0 }
}

fn main() -> u8 {
  // A run that gets as far as a report only exits with 0 if each of its recipes is clear.
  claim if result == 0 {
    every report.recipe_text(_, _, outlook, _) returned _ { outlook.verdict() == :clear }
  }

  // One that reports crystals for any recipe exits with 1, unless it can't print them all.
  claim if run returned _ {
    every report.recipe_text(_, _, outlook, _) returned _ {
      if outlook.verdict() == :crystals { result == 1 }
    }
  }

  // Once its options are read, it doesn't exit with 0 unless the whole report was printed.
  claim after cli.read<Options>(_) returned _ { result != 0 or run returned _ }

  options = cli.read<Options>("darkroom") catch e { return cli.report(e) }
  verdicts = run(options) catch failure {
    return io.report(2, "darkroom: {system.unquoted_line(failure.message)}")
  }

  exit_code(verdicts)
}
