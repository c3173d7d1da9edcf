// Runs the files in examples/ through the whole command.
import server/scenarios { run_command, write_file }
import ./command { run_decisions, with_degree }

pub const computer_science: [u8] = embed "../examples/computer-science.degree"
pub const third_year: [u8] = embed "../examples/third-year.plan"
const graduating: [u8] = embed "../examples/graduating.plan"
pub const third_year_decisions: [u8] = embed "../examples/third-year.decisions"

test "the example degree is complete for one student, and under way for another" with scenarios {
  with_degree(computer_science, () => {
    write_file("plan", graduating)
    expect run_command("degree plan").exit_code == 0

    write_file("plan", third_year)
    brief = run_command("degree plan")
    expect brief.exit_code == 1
    expect brief.stdout.contains(
      "Theory options (2 of 2 courses): CS370, STAT200 in place of MATH310"
    )
    expect brief.stdout.contains("Total credits (75.5 of 120 credits)")
    expect brief.stdout.contains("Major with General education (1 of at most 2 courses): CS250")
    expect brief.stdout.contains("7 other courses would help too (see --all).")
    expect run_command("degree plan --all").stdout.contains("SPAN101")
  })
}

test "the example decisions move the third-year student to the other track" with scenarios {
  with_degree(computer_science, () => {
    result = run_decisions(third_year.utf8_lossy(), third_year_decisions.utf8_lossy())
    expect result.exit_code == 1
    expect result.stdout.contains("[x] Systems (2 of 2)") and result.stdout.contains("[-] Theory")
  })
}
