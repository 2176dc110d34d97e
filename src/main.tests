// These tests run the real main on a simulated machine.
import server/scenarios { CommandResult, run_command, start_command }

const detour: [u8] = embed "../scenarios/detour.json"
const month: [u8] = embed "../scenarios/month.json"

with scenarios

fn on_new_machine(scene: fn()) {
  files = [("detour.json", detour), ("month.json", month)]
  scenarios.run(main, autostart: false, files: files, scene)
}

fn buildpool(arguments: Str, input: [u8] = []) -> CommandResult {
  var result = CommandResult {}
  on_new_machine(() => result = run_command(arguments, input))
  result
}

// Hornero's second job starts at Ceibo after 3s, is evicted at 10m, and starts at Ñandú 5s later.
const detour_report = """
  Finished 4 jobs in 1h, with seed 1.

  Waiting times, in the pool and if each had worked alone
  Cooperative  Jobs   Mean  Mean alone  Longest  Longest alone
  Hornero         2  5m 3s         30m   10m 5s             1h
  Ceibo           1     0s          0s       0s             0s
  Ñandú           1     0s          0s       0s             0s

  Help in machine time, and guest jobs that lost their machine, by owner
  Cooperative  Given  Received   Balance  Sent onward  Sent home  Work lost
  Hornero         0s       20m  owes 20m            1          0     9m 57s
  Ceibo           0s        0s      even            0          0         0s
  Ñandú          20m        0s  owed 20m            0          0         0s

  Private tallies, which all agree
  Host   Owner     Host's tally  Owner's tally
  Ñandú  Hornero  20m for 1 job  20m for 1 job

  Network, counting retries
  Packets   Sent  Lost  Repeated
  Receipts     1     0         0
  Others      31     0         0

  """

test "a scenario is read from a file or from standard input" {
  expect buildpool("detour.json") == CommandResult { stdout: detour_report }
  expect buildpool("-", input: detour.utf8_lossy()) == CommandResult { stdout: detour_report }
}

const detour_trace = """
  [0s] Hornero submits Hornero#1
  [0s] Hornero submits Hornero#2
  [0s] Hornero starts Hornero#1
  [0s] Hornero asks Ceibo for machines
  [0s] Hornero asks Ñandú for machines
  [0s] Ñandú submits Ñandú#1
  [0s] Ñandú starts Ñandú#1
  [1s] Ceibo offers Hornero 1 machine
  [2s] Hornero sends Hornero#2 to Ceibo
  [3s] Ceibo starts Hornero#2
  [5m] Ñandú finishes Ñandú#1
  [5m] Ñandú offers Hornero 1 machine
  [5m 1s] Hornero declines Ñandú's offer
  [10m] Ceibo submits Ceibo#1
  [10m] Ceibo evicts Hornero#2
  [10m] Ceibo asks Hornero if it has room for Hornero#2
  [10m] Ceibo starts Ceibo#1
  [10m 1s] Hornero tells Ceibo that it has no room for Hornero#2
  [10m 2s] Ceibo asks Ñandú for machines, for a job of Hornero's
  [10m 3s] Ñandú offers Ceibo 1 machine, for a job of Hornero's
  [10m 4s] Ceibo sends Hornero#2 onward to Ñandú
  [10m 5s] Ñandú starts Hornero#2
  [30m 5s] Ñandú finishes Hornero#2
  [30m 5s] Ñandú offers Ceibo 1 machine, for a job of Hornero's
  [30m 6s] Hornero has Ñandú's receipt for Hornero#2: 20m
  [30m 6s] Ceibo declines Ñandú's offer
  [40m] Ceibo finishes Ceibo#1
  [40m] Ceibo offers Hornero 1 machine
  [40m 1s] Hornero declines Ceibo's offer
  [1h] Hornero finishes Hornero#1
  """

test "a trace tells each step, and leaves the report as it was" {
  expect buildpool("detour.json --trace")
    == CommandResult { stdout: "{detour_trace}\n\n{detour_report}" }
}

test "a seed repeats a run, and another seed changes it" {
  first = buildpool("month.json").stdout
  expect first.starts_with("Finished 12,000 jobs") and first.contains("which all agree")
  expect buildpool("month.json --seed 1").stdout == first
  expect buildpool("month.json --seed 2").stdout.lines()[1..] != first.lines()[1..]
}

// A cooperative's mean and longest waits alone, which are the last two columns of its first row.
fn waits_alone(report: Str, name: Str) -> List<Text> {
  row = report.lines().first_where(line => line.starts_with(name)) else panic("it has a row")
  cells = row.split_text("  ").map(cell => Text(cell.trim())).filter(cell => not cell.is_empty())
  [cells[3], cells[5]]
}

test "a newcomer that's listed first leaves the others' waits alone as they were" {
  newcomer = `"cooperatives": [{"name": "New", "machines": 1, "lending_limit": 0},`
  without = buildpool("month.json").stdout
  joined = buildpool("-", input: month.utf8_lossy().replace(`"cooperatives": [`, newcomer)).stdout
  expect joined.contains("\nNew ")
  for name in ["Hornero", "Ceibo", "Ñandú", "Yerba", "Tero"] {
    expect waits_alone(joined, name) == waits_alone(without, name)
  }
}

// The packets that were sent, lost and repeated, other than receipts.
fn traffic(arguments: Str) -> List<Int> {
  lines = buildpool(arguments).stdout.lines().map(line => Text(line))
  lines[lines.size - 1].words().filter_map(word => word.to_int())
}

test "options override the scenario's network" {
  expect traffic("month.json --loss 0 --repeat 0")[1..] == [0, 0]
  expect traffic("detour.json --repeat 100") is [sent, 0, repeated] and repeated == sent
  expect traffic("detour.json --loss 50") is [_, lost, 0] and lost > 0
}

test "a missing file or a bad option exits with 2" {
  expect buildpool("x")
    == CommandResult { exit_code: 2, stderr: "buildpool: \"x\": no such file or folder\n" }
  expect buildpool("detour.json --loss 100").exit_code == 2
  expect buildpool("").exit_code == 2
}

test "a reader that goes away ends the tool with 141" {
  on_new_machine(() => {
    process = start_command("detour.json")
    process.close_output()
    expect process.wait_for_exit(1m) == 141
  })
}

// Each case is two files. NAME.json is the scenario, which goes to standard input. NAME.txt has a
// line that says what the case shows, then the command, and then all that it has to print. The
// cases in refusals/ print that to standard error, and exit with 1.
const case_files: [(Str, [u8])] = embed "../test/cases/"

// Any file gives its case a name, so a case that lacks one of its two fails.
fn case_names() -> List<Text> {
  Set.of(case_files.map(((path, _)) => Text(path.cut_last('.').0))).keys()
}

fn case_file(path: Str) -> Text {
  file = case_files.first_where(((found, _)) => found == path) else panic("a case has two files")
  file.1.utf8_lossy()
}

test "each case in test/cases prints what it should" {
  name = each(case_names())
  transcript = case_file("{name}.txt")
  (_, some(rest)) = transcript.cut_text("\n$ buildpool ") else panic("a case has a command")
  (arguments, some(printed)) = rest.cut('\n') else panic("a case has its output")
  expected = if name.starts_with("refusals/") {
    CommandResult { exit_code: 1, stderr: printed }
  } else {
    CommandResult { stdout: printed }
  }

  expect buildpool(arguments, input: case_file("{name}.json")) == expected
}
