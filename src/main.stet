// counts DEGREE PLAN [--decisions FILE]
//
// Reads the files, audits the plan and prints the report. Only this module uses ports.
import cli
import io
import scan
import system
import ./audit { Verdict }
import ./decisions_file
import ./degree_file
import ./other_tracks
import ./plan
import ./report

// Shows which course counts where in a degree, and what remains. Exits with 0 if the plan completes
// the degree, 1 if it doesn't, 2 for bad input, and 3 if the search didn't finish.
data Options {
  degree: cli.File,         // the catalog and the requirements
  plan: cli.File,           // the student's courses
  decisions: cli.File?,     // an adviser's decisions for this student
  all: Bool,                // list every course that would make progress
  tries: Size = 5_000_000,  // how many alternatives the search may try
}

Options is cli.Cli {
  degree as "DEGREE", plan as "PLAN", decisions as "--decisions FILE"
}

// Each case holds the message for the user.
type Failure = bad_input(Text) | write_failed(Text)

table exit_code(verdict: Verdict) -> u8 {
  :complete   => 0
  :incomplete => 1
  :undecided  => 3
}

fn read_file<T: Owned>(file: cli.File, parse: fn(Str) -> T fails scan.ParseError) -> T {
  text = io.read_text(file.path()) catch e { fail Failure.bad_input("{e.unquoted()}") }
  parse(text) catch e {
    fail Failure.bad_input("{file.text()}:{e.line}:{e.column}: {e.message}")
  }
}

fn run(options: Options) -> Verdict {
  var degree = read_file(options.degree, text => degree_file.parse(text))
  courses = read_file(options.plan, text => plan.parse(text, degree.catalog))
  if options.decisions is some(file) {
    degree = read_file(file, text => decisions_file.parse(text, degree, courses))
  }

  outcome = audit.run(degree, courses, options.tries)
  var output = report.text(degree, courses, outcome, if options.all { :full } else { :brief })
  if other_tracks.verdict(degree, courses, outcome, options.tries) is some(verdict) {
    output += report.other_tracks_line(verdict)
  }

  io.with_stdout(print => print(output)) catch e {
    fail Failure.write_failed("the output is incomplete: {e.text()}")
  }

  outcome.verdict
}

fn report_error(code: u8, message: Str) -> u8 {
  io.report(code, "counts: {system.unquoted_line(message)}")
}

fn main() -> u8 {
  options = cli.read<Options>("counts", reject_repeats: true) catch e { return cli.report(e) }
  verdict = run(options) catch failure {
    return match failure {
      :bad_input(message) => report_error(2, message)
      :write_failed(message) => report_error(4, message)
    }
  }

  exit_code(verdict)
}
