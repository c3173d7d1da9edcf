// Damages the input files, or changes their line ends, and takes them from parsing to the report.
// These tests leave out main, so that they can afford thousands of inputs.
import random
import ./audit
import ./case_files
import ./decisions_file
import ./degree_file
import ./examples { computer_science, third_year, third_year_decisions }
import ./plan
import ./report
import ./small_cases

// Changes one byte of a file, or cuts the file off there.
fn damaged(file: [u8], position: u16, new_byte: u8?) -> Text {
  var bytes = copy file
  at = Int(position) % bytes.size
  if new_byte is some(byte) { bytes[at] = byte } else { bytes.truncate(at) }
  bytes.utf8_lossy()
}

test "damaged files are refused or audited, without a crash" (
  position: u16,
  new_byte: u8?,
  is_plan: Bool,
) {
  degree_text = if is_plan {
    computer_science.utf8_lossy()
  } else {
    damaged(computer_science, position, new_byte)
  }

  plan_text = if is_plan {
    damaged(third_year, position, new_byte)
  } else {
    third_year.utf8_lossy()
  }

  degree = degree_file.parse(degree_text) catch _ { return }
  courses = plan.parse(plan_text, degree.catalog) catch _ { return }
  expect report.text(degree, courses, audit.run(degree, courses, 10_000), :brief).size > 0
}

test "a damaged decisions file is refused or audited, without a crash" (
  position: u16,
  new_byte: u8?,
) {
  common = degree_file.parse(computer_science.utf8_lossy())
  courses = plan.parse(third_year.utf8_lossy(), common.catalog)
  text = damaged(third_year_decisions, position, new_byte)
  degree = decisions_file.parse(text, common, courses) catch _ { return }
  expect report.text(degree, courses, audit.run(degree, courses, 10_000), :brief).size > 0
}

// Returns the report, or else the first mistake with its line and column.
fn outcome_of(degree_text: Str, plan_text: Str) -> Text {
  degree = degree_file.parse(degree_text) catch e { return "degree {e}" }
  courses = plan.parse(plan_text, degree.catalog) catch e { return "plan {e}" }
  report.text(degree, courses, audit.run(degree, courses, 1_000), :brief)
}

// Gives each line one of the three endings. A space keeps a CR apart from the next line's LF.
fn with_any_line_ends(text: Str, seed: Int) -> Text {
  var rng = random.new(seed), written = ""
  for byte in text.bytes {
    if byte != '\n' {
      written.push(byte)
    } else {
      ending = ["\n", "\r\n", "\r"][rng.below(3)]
      written += if ending == "\n" and written.ends_with("\r") { " \n" } else { ending }
    }
  }

  written
}

test "how the lines end changes neither the report nor the line of a mistake" (seed: Int) {
  case = small_cases.random_case(seed)
  degree_text = "# A comment\n\n{case_files.degree_text(case)}{each("", "waive")}"
  plan_text = "{case_files.plan_text(case).replace("\r", "")}{each("", "\nX1")}"
  expect outcome_of(with_any_line_ends(degree_text, seed), with_any_line_ends(plan_text, seed))
    == outcome_of(degree_text, plan_text)
}
