// --as-of answers as if neither file had a later row.
import server/scenarios { run_command, write_file }
import ../network { date }
import ./helpers/command { as_csv, empty_log, expect_output, refusal, with_files }
import ./helpers/ground { in_year, pair, with_gap }
import ./helpers/networks { moving, refilled, refilled_log, swap_log, two_cycles }

test "--as-of prints the catalog of that day" with scenarios {
  expected = """
    KIND      START       END         MOVEMENT  PEAK REGAINED  STATIONS
    swelling  2023-01-01  2023-01-16    +45 mm                 A +75, B +45
    sinking   2023-01-17  2023-01-17    -60 mm  not yet        A -100, B -60
    swelling  2023-01-18  ongoing       +42 mm                 A +70, B +42

    """
  expect_output(in_year(2023, refilled()), expected, "--as-of 2023-01-31", refilled_log)
}

fn without_rows_after(last: Str, file: Str) -> Text {
  rows = file.lines()
  kept = rows[1..].filter(row => row.split(',').get(1) is some(day) and day <= last)
  "{rows[0]}\n{kept.join("\n")}"
}

test "--as-of is the same as cutting both files, down to the warnings" with scenarios {
  last = "{date(each(-1, 0, 14, 15, 61, 70, 89, 90, 102, 120, 200))}"
  positions = two_cycles() + "LATE,1970-04-01,7\n"
  log = swap_log + "LATE,1970-03-01,antenna\nSENG,1970-03-13,radome\nNONE,1970-04-01,antenna\n"
  options = each("", "--json", "--outlook")
  with_files(positions, log, () => {
    then = run_command("positions log --as-of {last} {options}")
    write_file("positions", without_rows_after(last, positions))
    write_file("log", without_rows_after(last, log))
    expect then == run_command("positions log {options}")
  })
}

test "a bad row after --as-of still stops the run" with scenarios {
  (position, event) = each(
    ("SENG,1970-05-01,1", ""),  // It already has a position that day.
    ("SENG,1971-01-01,1e11", ""),
    (",1971-01-01,1", ""),
    ("", "SENG,1971-01-01,antena"),
    ("", ",1971-01-01,antenna"),
  )
  with_files(two_cycles() + position, swap_log + event, () => {
    outcome = run_command("positions log --as-of 1970-04-01")
    expect outcome.exit_code == 1 and outcome == run_command("positions log")
  })
}

test "a second position after --as-of is refused, on a day that the reference missed too"
    with scenarios {
  stations = pair([(40, 4.0)], share: 0.5) + [with_gap(moving("FAR", [(40, 0.0)]), 35, 35)]
  with_files(as_csv(in_year(2023, stations)) + "a,2023-02-05,140\n", empty_log, () => {
    expect run_command("positions log --reference FAR --as-of 2023-01-31")
      == refusal(1, "positions: line 124: A already has a position for 2023-02-05")
  })
}

test "a bad date for --as-of exits with 2" with scenarios {
  with_files(two_cycles(), swap_log, () => {
    day = each("", "soon", "1970-02-30", "1970-3-1", "19700301", "1970-03-01T00:00:00Z")
    expect run_command("positions log --as-of {day}").exit_code == 2
  })
}
