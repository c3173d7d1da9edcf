// What each kind of decision does to the whole report.
import server/scenarios { CommandResult }
import ./command { run_decisions, with_degree }

const three_areas = """
  course BIO101 4 "Cell Biology" tags science
  course GEO110 3 "Field Geology"
  course PSY101 3 "Psychology" tags science, social
  course ECON101 3 "Microeconomics" tags social
  course ENG101 3 "College Writing"
  degree "Breadth": all of \{
    "Science": 2 courses from tag science
    "Social science": 1 course from tag social
    "Writing": ENG101
  }
  """

test "an undecided report keeps its applied courses and its waivers" with scenarios {
  with_degree(three_areas, () => {
    decisions = `apply GEO110 to "Science"  waive "Writing"`
    expect run_decisions("GEO110, PSY101, ECON101", decisions, "--tries 0") == CommandResult {
      exit_code: 3,
      stdout: """
        [?] Breadth
          [?] Science: GEO110 so far
          [?] Social science
          [w] Writing (waived)

        Decisions
          apply GEO110 to "Science"
          waive "Writing"

        Where each course went
          GEO110   counts toward Science
          PSY101   hasn't been placed
          ECON101  hasn't been placed

        Undecided: the search stopped before it had tried everything, which says nothing
        against this plan. Requirements marked [x] are met as shown, and those marked
        [?] may be met too. A larger --tries lets it search for longer.

        """,
    }
  })
}
