// These tests run the real main on a simulated machine, to check its input, output and exit codes.
// Those in command/ use the same helpers, and have a file for each other subject.
import server/scenarios { CommandResult, run_command, start_command, write_file }
import ./helpers { input_header, output_header, usda_text }

pub const loam = "A,0.002,17.25\nA,0.05,60\nA,2,100\n"

pub fn with_tool(scene: fn()) {
  scenarios.run(main, autostart: false, () => {
    write_file("usda.txt", usda_text())
    write_file("in.csv", input_header + loam)
    scene()
  })
}

pub fn run_rows(rows: Str) -> CommandResult {
  run_command("-s usda.txt", input: input_header + rows)
}

pub fn run_wide(input: Str) -> CommandResult { run_command("-s usda.txt --wide", input: input) }

pub fn stopped(message: Str) -> CommandResult {
  CommandResult { exit_code: 2, stderr: "soil-texture: {message}\n" }
}

pub fn warning(message: Str) -> Text { "soil-texture: warning: {message}\n" }

test "samples come from a file or from standard input" with scenarios {
  with_tool(() => {
    expected = CommandResult { stdout: output_header + "A,40.0,42.7,17.3,loam,\n" }
    expect run_command("--scheme usda.txt in.csv") == expected
    expect run_command("-s usda.txt -", input: input_header + loam) == expected
    expect run_rows(loam) == expected
    expect run_command("-s usda.txt -d 2 in.csv").stdout.ends_with("A,40.00,42.75,17.25,loam,\n")
  })
}

test "a file that can't be used stops the run before any output" with scenarios {
  with_tool(() => {
    expect run_command("-s usda.txt x") == stopped("x: no such file or folder")
    expect run_command("-s x in.csv") == stopped("x: no such file or folder")
    expect run_rows(loam + ",2,100") == stopped("standard input: line 5: the sample has no name")
    write_file("empty", "")
    expect run_command("-s empty in.csv") == stopped("empty: the clay cutoff is missing")
    write_file("latin", [u8(0xe9)])
    expect run_command("-s usda.txt latin") == stopped("latin: the text isn't UTF-8")
    expect run_command("in.csv").exit_code == 2
    expect run_command("--help").stdout.contains("usage")
  })
}

test "a single refusal sets the exit code, and its reason can't control a terminal" with scenarios {
  with_tool(() => {
    expect run_rows("A,2,\u{1b}\n") == CommandResult {
      exit_code: 1,
      stdout: output_header + "A,,,,,line 2: percent_finer '\u{fffd}' isn't a number\n",
      stderr: "soil-texture: refused 1 of 1 sample\n",
    }
  })
}

test "both counts in the summary are written the same way" with scenarios {
  with_tool(() => {
    rows = List.filled_by(1000, at => "s{at},2,100\n").join("")
    expect run_rows(rows).stderr == "soil-texture: refused 1,000 of 1,000 samples\n"
  })
}

test "a name can't control a terminal or run in a spreadsheet" with scenarios {
  with_tool(() => {
    expect run_rows(loam.replace("A", "=1\u{1b}")).stdout
      == output_header + "\"'=1\u{fffd}\"," + `"40.0","42.7","17.3","loam",""` + "\n"
  })
}

test "a reader that goes away ends the tool with 141" with scenarios {
  with_tool(() => {
    process = start_command("-s usda.txt in.csv")
    process.close_output()
    expect process.wait_for_exit(1m) == 141
  })
}
