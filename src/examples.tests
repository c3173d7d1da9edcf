// Runs the files in examples/ through the whole command.
import server/scenarios { run_command, write_file }
import ./command { run_decisions, run_plan, with_degree }

pub const computer_science: [u8] = embed "../examples/computer-science.degree"
pub const third_year: [u8] = embed "../examples/third-year.plan"
const graduating: [u8] = embed "../examples/graduating.plan"
pub const third_year_decisions: [u8] = embed "../examples/third-year.decisions"

test "the example degree is complete for one student, and under way for another" with scenarios {
  with_degree(computer_science, () => {
    write_file("plan", graduating)
    expect run_command("degree plan").exit_code == 0

    write_file("plan", third_year)
    brief = run_command("degree plan")
    expect brief.exit_code == 1
    expect brief.stdout.contains(
      "Theory options (2 of 2 courses): CS370, STAT200 in place of MATH310"
    )
    expect brief.stdout.contains("Total credits (75.5 of 120 credits)")
    expect brief.stdout.contains("Major with General education (1 of at most 2 courses): CS250")
    expect brief.stdout.contains("7 other courses would help too (see --all).")
    expect run_command("degree plan --all").stdout.contains("SPAN101")
  })
}

test "the example decisions move the third-year student to the other track" with scenarios {
  with_degree(computer_science, () => {
    result = run_decisions(third_year.utf8_lossy(), third_year_decisions.utf8_lossy())
    expect result.exit_code == 1
    expect result.stdout.contains("[x] Systems (2 of 2)") and result.stdout.contains("[-] Theory")
  })
}

const readme: [u8] = embed "../README.md"
const foundations: [u8] = embed "../examples/foundations.degree"
const first_year: [u8] = embed "../examples/first-year.plan"

test "README.md shows the whole report that its first example prints" with scenarios {
  with_degree(foundations, () => {
    result = run_plan(first_year.utf8_lossy())
    expect result.exit_code == 1
    expect readme.contains("```\n{result.stdout}```\n")
  })
}

test "a tie lets the next audit untick what a suggestion didn't name" with scenarios {
  with_degree(computer_science, () => {
    plan_text = "MATH310 MATH340 CS380 CS310 CS305 CS360 PSY101 BIO240 MATH101 MATH220 CS150 CS320"
    before = run_plan(plan_text, "--all").stdout
    expect before.contains("[ ] Humanities") and before.contains("[x] Social science")
    expect before.contains("HIST320 History of Science") and not before.contains("no longer")

    after = run_plan("{plan_text} HIST320").stdout
    expect after.contains("[x] Humanities") and after.contains("[ ] Social science")
  })
}
