// Tests the command's options and its grants file. The rest of its tests are in command/.
import server/scenarios { CommandResult, read_file, run_command, write_file }
import ./command/helpers { example_drive, example_policy, refused, run_on, with_inputs }

with scenarios

const example_report: Str = embed "../examples/cold-climb.txt"
const tapered_policy: Str = embed "../examples/tapered.json"

test "the example drive is explained" {
  expect run_on(example_policy, example_drive) == CommandResult { stdout: example_report }
}

test "a mistake in an input is reported with its place, and exits with 1" {
  with_inputs(example_policy, example_drive, () => {
    write_file("hot.csv", example_drive.replace("48.9,2,", "48.9,61,"))
    expect run_command("policy.json hot.csv")
      == refused(1, "hot.csv: line 6: a temperature of 61.000 C is outside the battery's tables")

    write_file("bad.json", example_policy.replace("[500, 2000]", "[500, 200]"))
    expect run_command("bad.json drive.csv")
      == refused(1, `bad.json: line 24: "loads[1].steps_w": must be above 0, and in rising order`)
  })
}

test "a missing file or a wrong option exits with 2" {
  with_inputs(example_policy, example_drive, () => {
    expect run_command("policy.json x") == refused(2, `"x": no such file or folder`)
    expect run_command("policy.json drive.csv --slice-ms 0").exit_code == 2
  })
}

test "the grants are saved, beside the same report" {
  with_inputs(example_policy, example_drive, () => {
    expect run_command("policy.json drive.csv --grants out.csv")
      == CommandResult { stdout: example_report }
    saved = read_file("out.csv") else panic("the grants were saved")
    lines = saved.lines()
    expect lines.size == 1201
    expect lines[0]
      == "time_ms,sustained_w,peak_w,available_w,burst_left_mj,"
        + "steering_grant_w,cooling_grant_w,drive_grant_w,heater_grant_w"
    expect lines[101] == "10000,50000,80000,80000,197000000,300,0,77700,2000"
  })
}

test "--burst adds open_w to the grants, and changes nothing else in them" {
  with_inputs(tapered_policy, example_drive, () => {
    expect run_command("policy.json drive.csv --grants plain.csv").exit_code == 0
    expect run_command("policy.json drive.csv --grants burst.csv --burst").exit_code == 0
    plain = read_file("plain.csv") else panic("the grants were saved")
    burst = read_file("burst.csv") else panic("the grants were saved")
    lines = burst.lines()
    expect lines[0].starts_with("time_ms,sustained_w,peak_w,available_w,open_w,burst_left_mj,")
    expect lines[101] == "10000,50000,80000,80000,68000,198200000,300,0,65700,2000"

    without_open = lines.map(line => {
      cells = line.split(',').list()
      (cells[..4] + cells[5..]).join(",")
    })

    expect plain == without_open.join("\n") + "\n"
  })
}

test "the grants never replace an input" {
  with_inputs(example_policy, example_drive, () => {
    input = each("", "./") + each("policy.json", "drive.csv")
    ran = run_command("policy.json drive.csv --grants {input}")
    expect ran.exit_code == 2 and ran.stdout == ""
    expect ran.stderr.contains("--grants names an input")
    expect read_file("policy.json") == example_policy and read_file("drive.csv") == example_drive
  })
}

test "a drive that fails partway leaves the earlier grants" {
  with_inputs(example_policy, example_drive, () => {
    write_file("out.csv", "earlier")
    write_file("bad.csv", "{example_drive}oops\n")
    expect run_command("policy.json bad.csv --grants out.csv --slice-ms 10").exit_code == 1
    expect read_file("out.csv") == "earlier"
  })
}
