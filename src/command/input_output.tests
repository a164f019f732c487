// How the command reads its input and writes its report.
import server/scenarios { run_command, start_command }
import ../main { check, incident_lines, pipe_in_pieces, settings, with_tool }
import ../sounds { encode, looped, music, silence }

with scenarios

test "a slow pipe gives the same answer as a fast one" {
  night = encode(music(123) + looped(music(77), 1500) + silence(5200)) + [7]
  slow = pipe_in_pieces(night, each(99, 401))
  expect slow.stdout.contains("stuck buffer of 77 samples")
  with_tool(() => {
    expect run_command("- plan.csv {settings}", input: night) == slow
  })
}

test "a recording that ends in the middle of a sample is reported on, and then flagged" {
  outcome = check("12345", schedule: "")
  expect outcome.exit_code == 2 and outcome.stdout.ends_with("No incidents.\n")
  expect outcome.stderr.contains("ends in the middle of a sample")
}

test "the ignored columns of a schedule or a grid may share a name" {
  special = """
    days,start,end,kind,title,Host,Notes,Host,days
    Mon,2027-01-08 00:00:10,2027-01-08 00:30,show,Special,Ann,,Bo,Tue
    """
  week = "Host,days,start,end,kind,title,Host\nAnn,Fri,00:00,01:00,show,Night Owls,Bo\n"
  command = "- special.csv --weekly week.csv --start 2027-01-08 --rate 1000"
  night = encode(music(5000) + silence(10_000) + music(5000))
  with_tool(() => {
    scenarios.write_file("special.csv", special)
    scenarios.write_file("week.csv", week)
    expect incident_lines(run_command(command, input: night))
      == ["1  2027-01-08 00:00:05  0:00:10.000  dead air       Night Owls / Special  5000-15000"]
  })
}

test "a report that can't be written isn't a success" {
  with_tool(() => {
    process = start_command("good.raw plan.csv {settings}")
    process.close_output()
    expect process.wait_for_exit(1m) == 3
  })
}
