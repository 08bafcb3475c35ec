// mailmaps FIRST SECOND --policy FILE --out FOLDER [--previous FILE] [--skip-unknown]
import cli
import io
import system
import ./address_rows { Row }
import ./changes
import ./directory { Entry }
import ./directory_files { Kind }
import ./output
import ./plan { Plan }
import ./policy { Policy }
import ./problems { Problems }
import ./warnings

const exit_refused = 1
const exit_unreadable = 2
const exit_unwritten = 3

// Gives two merging companies' staff and lists new mail addresses. Each company's directory is a
// folder with staff.csv, lists.csv and forwards.csv.
data Options {
  first: cli.File,      // one company's directory
  second: cli.File,     // the other company's directory
  policy: cli.File,     // the naming policy, in JSON
  out: cli.File,        // a new or empty folder for the results
  previous: cli.File?,  // the last run's addresses.csv, to keep the addresses that it gave out
  skip_unknown: Bool,   // skip a member or a target that's in neither directory, with a warning
}

Options is cli.Cli { first as "FIRST", second as "SECOND", out as "--out FOLDER" }

fn say(message: Str) { Log.line("mailmaps: {system.unquoted_line(message)}") }

// Returns none if the file has mistakes, which are added to `problems` under its name.
fn parse_file<T: Owned>(
  path: Path,
  edit problems: Problems,
  parse: fn(Str) -> T fails Problems,
) -> T? {
  text = io.read_text(path)
  some(parse(text)) catch found {
    for message in found.messages { problems.add("{path}: {message}") }
    none
  }
}

fn read_plan(options: Options) -> Plan {
  var problems = Problems {}, entries = List<Entry>()
  for folder in [options.first, options.second] {
    for kind in Kind.all {
      parsed = parse_file(
        "{folder.path()}/{kind.name}.csv",
        edit problems,
        text => directory_files.parse(kind, text),
      )
      entries.append(parsed else continue)
    }
  }

  policy = parse_file(options.policy.path(), edit problems, text => Policy.read(text))
  previous = match options.previous {
    none => some(List<Row>())
    some(file) =>
      parse_file(file.path(), edit problems, text => address_rows.parse(text, policy?.domain))
  }

  problems.fail_if_any()
  Plan(entries, policy else fail problems, previous else fail problems, options.skip_unknown)
}

fn main() -> u8 {
  options = cli.read<Options>("mailmaps") catch e { return cli.report(e) }
  plan = read_plan(options) catch e {
    match e {
      Problems(problems) => {
        for message in Set.of(problems.messages) { say(message) }
        return exit_refused
      }
      io.Error(failure) => {
        say("{failure.unquoted()}")
        return exit_unreadable
      }
    }
  }

  output.save(plan, options.out.path()) catch e {
    say("can't create {options.out.text()}: {e}")
    return exit_unwritten
  }

  for warning in warnings.for_plan(plan) { say("warning: {warning}") }
  if options.previous is not none {
    for line in changes.since_last_run(plan) { Console.print(line) }
  }

  0
}
