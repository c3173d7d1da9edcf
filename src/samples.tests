// Small degrees and plans for the other modules' tests, and the way from the model's cases to the
// real code and back.
import ./audit { Audit }
import ./case_files
import ./decisions_file
import ./degree { Degree, Placement, RequirementId }
import ./degree_file
import ./model { Case, Use }
import ./plan { Plan }

pub const courses = """
  course A1 3 "Alpha"
  course B1 3 "Beta"
  course C1 3 "Gamma"
  course D1 4 "Delta"
  course E1 1 "Epsilon"
  course Z1 0 "Zero"
  """

// MATH102 may stand in for MATH101, though the list has a line for it too.
pub const calculus = """
  course MATH101 4 "Calculus I"
  course MATH102 4 "Calculus II"
  course MATH201 4 "Calculus III"
  degree "BS": all of \{
    "Calculus": all of MATH101, MATH102
  }
  substitute MATH102 for MATH101
  substitute MATH201 for MATH102
  """

// CS340 fits both tracks, and every course fits the elective.
pub const tracks = """
  course CS320 3 "Networks"
  course CS340 4 "Compilers"
  course CS350 4 "Operating Systems"
  course CS360 3 "Theory of Computation"
  course CS370 3 "Machine Learning"
  degree "Minor": all of \{
    "Track": 1 of \{
      "Systems": all of \{
        "Systems options": 2 courses from CS320, CS340
        "Systems foundation": CS350
      }
      "Theory": all of CS340, CS360
    }
    "Elective": 1 course from CS300..CS399
  }
  """

// These parts have something for every kind of decision.
pub const nested_choices = """
  "Core": all of A1, B1
  "Track": 2 of \{
    "X": all of \{ "Count": 2 courses from A1, C1, D1  "One": E1 }
    "Y": 1 of \{ "Total": 6 credits from any  "Lines": 1 of C1, D1 }
    "Z": Z1
  }
  """

// Reads a degree that needs all of `parts`, over the courses above.
pub fn degree_of(parts: Str, rules: Str = "") -> Degree {
  degree_file.parse("{courses}\ndegree \"Degree\": all of \{ {parts} }\n{rules}")
}

pub fn plan_of(degree: Degree, text: Str) -> Plan { plan.parse(text, degree.catalog) }

pub fn decided(degree: Degree, decisions: Str, plan_text: Str = "") -> Degree {
  decisions_file.parse(decisions, degree, plan_of(degree, plan_text))
}

// Reads placements such as "A1:X B1=C1:Y", which put A1 in the pool named X, and B1 in Y as C1.
pub fn placements_of(degree: Degree, text: Str) -> List<Placement> {
  text.words().map(word => {
    (codes, some(name)) = word.cut(':') else panic("a placement has a colon")
    (code, replaced) = codes.cut('=')
    Placement {
      course: degree.catalog.find(code) else panic("no such course"),
      pool: degree.requirements.find_where(each => each.name == name) else panic("no such name"),
      counts_as: degree.catalog.find(replaced else code) else panic("no such course"),
    }
  })
}

// Writes placements as `placements_of` reads them, in alphabetical order.
pub fn placements_text(degree: Degree, placements: [Placement]) -> Text {
  words = placements.map(placed => {
    role = if placed.counts_as == placed.course {
      ""
    } else {
      "={degree.course(placed.counts_as).code}"
    }

    "{degree.course(placed.course).code}{role}:{degree.requirements[placed.pool].name}"
  })

  words.sorted().join(" ")
}

pub fn audit_of(degree: Degree, plan_text: Str, tries: Size = 1_000) -> Audit {
  audit.run(degree, plan_of(degree, plan_text), tries)
}

// Reads the case's plan and decisions against this text of its degree.
pub fn read_case_with(degree_text: Str, case: Case) -> (Degree, Plan) {
  degree = degree_file.parse(degree_text)
  plan = plan_of(degree, case_files.plan_text(case))
  (decisions_file.parse(case_files.decisions_text(case), degree, plan), plan)
}

// Writes one of the model's cases as files, and reads them as the program would.
pub fn read_case(case: Case) -> (Degree, Plan) {
  read_case_with(case_files.degree_text(case), case)
}

pub fn degree_for(case: Case) -> Degree { read_case(case).0 }

pub fn audit_case(case: Case, tries: Size) -> (Degree, Plan, Audit) {
  (degree, plan) = read_case(case)
  outcome = audit.run(degree, plan, tries)
  (degree, plan, outcome)
}

// The model's names are R0, R1 and so on.
fn model_name(degree: Degree, id: RequirementId) -> Int {
  degree.requirements[id].name[1..].to_int() else panic("the model named it")
}

// The model numbers the lines of `all of A, B` just after their group.
pub fn model_number(degree: Degree, id: RequirementId) -> Int {
  list = degree.requirements[id].line_of else return model_name(degree, id)
  model_name(degree, id) + degree.requirements[list].parts().count(line => line <= id)
}

pub fn model_uses(degree: Degree, placements: [Placement]) -> List<Use> {
  placements.map(placed => Use {
    course: placed.course,
    node: model_number(degree, placed.pool),
    name: model_name(degree, placed.pool),
    role: placed.counts_as,
  })
}
