// addrfit ADDRESSES --rules FILE --out FOLDER [--spellings FILE]
import cli
import error
import file_trees
import io
import system
import ./fitting { Fitted }
import ./rulebook
import ./sheets
import ./worksheet

// Fits free-form postal addresses into short fixed fields, and queues those that need a person.
data Options {
  addresses: cli.File,   // a CSV file with the columns id and address
  rules: cli.File,       // the lengths of the fields, and the word lists
  out: cli.File,         // a new folder, for fitted.csv, queue.csv and names.csv
  spellings: cli.File?,  // a CSV file of hand spellings, such as an earlier run's names.csv
}

Options is cli.Cli {
  addresses as "ADDRESSES",
  rules as "--rules FILE",
  out as "--out FOLDER",
  spellings as "--spellings FILE"
}

// Each case holds the message for the user.
type Failure = bad_input(Text) | not_saved(Text)

fn run(options: Options) {
  var rules = rulebook.parse(read_input(options.rules)) catch rulebook.InvalidRules(e) {
    fail invalid(options.rules, e.line, e.message)
  }

  if options.spellings is some(file) {
    rules.hand_spellings = sheets.read_spellings(
      rules,
      read_input(file),
    ) catch sheets.InvalidSheet(e) {
      fail invalid(file, e.line, e.message)
    }
  }

  records = sheets.read_records(read_input(options.addresses)) catch sheets.InvalidSheet(e) {
    fail invalid(options.addresses, e.line, e.message)
  }

  fitted = fitting.fit(rules, records)
  save(options.out, fitted)
  Console.print(
    "{fitted.directory.entries.size} fitted, {fitted.queue.size} queued for hand editing"
  )

  if options.spellings is not none {
    used = fitted.directory.hand_spellings_used()
    Console.print(
      "{used} of {fitted.directory.rules.hand_spellings.by_name.size} hand spellings used"
    )
  }
}

fn read_input(file: cli.File) -> Text {
  io.read_text(file.path()) catch e { fail Failure.bad_input("{e.unquoted()}") }
}

fn invalid(file: cli.File, line: Int?, message: Str) -> Failure {
  place = if line is some(number) { ", line {number}" } else { "" }
  :bad_input("{file.text()}{place}: {message}")
}

// The folder appears whole or not at all, so a directory is never beside another run's queue. It
// has to be new or empty, since someone may be halfway through editing the queue that's in it.
fn save(folder: cli.File, fitted: Fitted) {
  options = system.TreeOptions {
    max_total_bytes: Size.largest(),
    mode: 0o666,
    allow_empty_target: true,
  }

  file_trees.save_tree_with(folder.path(), options, (edit tree) => {
    tree.add_file("fitted.csv", fill: add => add(sheets.fitted_sheet(fitted.directory)))
    tree.add_file("queue.csv", fill: add => add(sheets.queue_sheet(fitted.queue)))
    tree.add_file("names.csv", fill: add => add(sheets.names_sheet(worksheet.items(fitted))))
  }) catch e {
    fail Failure.not_saved(match e {
      error.Error { code: "exists", .. } => "{folder.text()} is already there: name a new folder"
      error.Error { code: "invalid", .. } if ends_in_dots(folder.text()) => {
        "the output can't go in {folder.text()} itself: name a new folder"
      }
      else => "couldn't save the output: {e.operator_message()}"
    })
  }
}

// The output is renamed into place, which takes a name other than . or .. to rename it to.
fn ends_in_dots(path: Str) -> Bool {
  path.trim_end_chars("/").split('/').last() is some("." | "..")
}

fn report_error(exit_code: u8, message: Str) -> u8 {
  io.report(exit_code, "addrfit: {system.unquoted_line(message)}")
}

fn main() -> u8 {
  options = cli.read<Options>("addrfit") catch e { return cli.report(e) }
  run(options) catch failure {
    return match failure {
      :bad_input(message) => report_error(2, message)
      :not_saved(message) => report_error(3, message)
    }
  }

  0
}
