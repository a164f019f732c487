// Helpers for the tests in command/, which run the real main on a simulated machine.
import tasks
import server/scenarios { CommandResult, run_command, start_command }
import ./sounds { encode, music }

pub const new_york = "EST5EDT,M3.2.0,M11.1.0"

// Runs the command on a recording. `schedule` and `grid` are the rows of those files, without their
// headers. It runs twice, since a file and standard input have to give the same answer.
pub fn check(
  recording: [u8],
  schedule: Str? = none,
  grid: Str? = none,
  start: Str = "2027-01-08",
  until: Str? = none,
  rate: Int = sounds.rate,
  zone: Str = "UTC0",
) -> CommandResult {
  var arguments = "--start '{start}' --rate {rate}", outcome = CommandResult {}
  if until is some(time) { arguments += " --until '{time}'" }

  scenarios.run(main, autostart: false, () => {
    if schedule is some(rows) {
      scenarios.write_file("schedule.csv", "start,end,kind,title\n{rows}\n")
      arguments += " schedule.csv"
    }

    if grid is some(rows) {
      scenarios.write_file("week.csv", "days,start,end,kind,title\n{rows}\n")
      arguments += " --weekly week.csv"
    }

    outcome = run_command("TZ={zone} - {arguments}", input: recording)
    scenarios.write_file("night.raw", recording)
    expect run_command("TZ={zone} night.raw {arguments}") == outcome
  })

  outcome
}

// A report opens with the "Checked" line and a blank one. If it has incidents, their count and the
// names of the columns come next.
const opening_lines = 2
const table_heading_lines = 2

pub fn has_no_incidents(outcome: CommandResult) -> Bool {
  outcome.exit_code == 0 and outcome.stdout.lines()[opening_lines..] == ["No incidents."]
}

// The lines of a report from its first incident to its end.
pub fn incident_lines(outcome: CommandResult) -> List<Text> {
  expect outcome.exit_code == 1
  outcome.stdout.lines()[opening_lines + table_heading_lines..].map(line => "{line}")
}

// The rest is for a test that has to write its own command line, or watch the process.
pub const settings = "--start '2027-01-07 23:59:30' --rate 1000"

const plan = """
  start,end,kind,title
  2027-01-07 23:00,2027-01-08 00:00,show,Night Owls
  2027-01-08 00:00,2027-01-08 01:00,show,Slow Hours
  """

// Runs a scene on a machine that has a schedule in plan.csv, and 3 s of music in good.raw.
pub fn with_tool(scene: fn()) {
  recording = encode(music(3000))
  files: List<(Str, [u8])> = [("plan.csv", plan.bytes), ("good.raw", recording[..])]
  scenarios.run(main, autostart: false, files: files, scene)
}

// Pipes a recording in, and gives the command time to read each piece before the next one comes.
pub fn pipe_in_pieces(recording: [u8], size: Size) -> CommandResult {
  var outcome = CommandResult {}
  with_tool(() => {
    process = start_command("- plan.csv {settings}")
    for piece in recording.chunks(size) {
      process.type_bytes(piece)
      _ = tasks.sleep(1ms)
    }

    process.close_input()
    exit_code = process.wait_for_exit(1m) else panic("it ends with its input")
    outcome = CommandResult { exit_code, stdout: process.stdout(), stderr: process.stderr() }
  })

  outcome
}
