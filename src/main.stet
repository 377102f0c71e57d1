// The command that drives the library: it reads a study's files, and prints one report.
import cli
import io
import system
import ./grid { Grid }
import ./input/plan
import ./input/sheet { Invalid }
import ./input/tables
import ./means
import ./reports
import ./study { Study }
import ./years

// Counts the crossing hours that a bridge would lose to wind, under each closure policy.
data Options {
  plan: cli.File,                // the study's days, rush hours and policies, in JSON
  wind: cli.File,                // CSV with time, speed and direction
  traffic: cli.File,             // CSV with class, hour, workday and holiday
  ferry: cli.File?,              // CSV of the ferry's cancellations, with from and to
  report: Report = :comparison,  // what to print
  csv: Bool,                     // print CSV, with times in minutes
}

Options is cli.Cli {
  plan as "PLAN", wind as "WIND", traffic as "TRAFFIC", report as "--report"
}

type Report = comparison | seasons | closures | years | mean

fn load<T: Owned>(file: cli.File, parse: fn(Str) -> T fails Invalid) -> T {
  contents = io.read(file.path())
  {
    if contents.utf8() is some(text) { return parse(text) }

    // Excel saves CSV in Windows-1252, whose Norwegian letters are Latin-1's. A wrong guess can't
    // change a figure, since numbers and times are ASCII, and classes have to match the plan's.
    parse(Text.from_latin1(contents.strip_prefix("\u{feff}") else contents))
  } catch e {
    fail Invalid { message: "{file.text()}: {e.message}" }
  }
}

fn load_study(options: Options) -> Study {
  given = load(options.plan, plan.read_plan)
  cancellations = options.ferry.map(file => load(file, tables.read_cancellations))
  traffic = load(options.traffic, tables.read_traffic)
  wind = load(options.wind, text => tables.read_wind(text, given.record_minutes))
  given.study(wind, traffic, cancellations)
}

fn tabulate(take study: Study, report: Report) -> Grid {
  match report {
    :comparison => reports.comparison(study.compare())
    :seasons => reports.seasons(study.compare())
    :closures => reports.closures(study.list_closures())
    :years => reports.each_year(years.compare(study))
    :mean => reports.mean_year(means.compare(study))
  }
}

fn complain(exit_code: u8, message: Str) -> u8 {
  io.report(exit_code, "bridge-wind: {system.unquoted_line(message)}")
}

fn main() -> u8 {
  options = cli.read<Options>("bridge-wind", reject_repeats: true) catch e { return cli.report(e) }
  grid = tabulate(load_study(options), options.report) catch e {
    return match e {
      Invalid(invalid) => complain(1, invalid.message)
      study.Mismatch(mismatch) => complain(1, "{options.plan.text()}: {mismatch}")
      io.Error(error) => complain(2, "{error.unquoted()}")
    }
  }

  output = if options.csv { grid.to_csv() } else { grid.to_text() }
  io.with_stdout(add => add(output)) catch e { return complain(3, "the output is incomplete: {e}") }

  0
}
