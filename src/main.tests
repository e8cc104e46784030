// The examples, the command line and the exit codes. The tests in command/ take the other subjects.
import server/scenarios { CommandResult, run_command, start_command, write_file }
import ./command/helpers { header, refusal, unclear }

const sample_factors: Str = embed "../example/factors.csv"
const sample_diary: Str = embed "../example/diary.txt"
const sample_output: Str = embed "../example/diary.csv"
const sample_kits: Str = embed "../example/kits.csv"
const sample_kit_diary: Str = embed "../example/kit_diary.txt"
const sample_kit_output: Str = embed "../example/kit_diary.csv"
const sample_rounded_output: Str = embed "../example/rounded.csv"

// Runs the scene on a simulated machine that has the real main, factors.csv and diary.txt.
pub fn with_tool(scene: fn()) {
  files = [("factors.csv", sample_factors), ("diary.txt", sample_diary)]
  scenarios.run(main, autostart: false, files: files.map(x => (x.0, x.1.bytes)), scene)
}

test "the example is converted, and its unclear reading is reported" with scenarios {
  stderr = "tankcsv: diary.txt:12: {unclear}: nitrate 5 ppm  # the shop's kit\n"
  with_tool(() => {
    expect run_command("--factors factors.csv diary.txt")
      == CommandResult { exit_code: 1, stdout: sample_output, stderr }
  })
}

test "the example with kits is converted in full" with scenarios {
  with_tool(() => {
    write_file("kits.csv", sample_kits)
    write_file("kit_diary.txt", sample_kit_diary)
    expect run_command("--factors factors.csv --kits kits.csv kit_diary.txt")
      == CommandResult { stdout: sample_kit_output }
  })
}

test "the example with kits is rounded to one decimal" with scenarios {
  with_tool(() => {
    write_file("kits.csv", sample_kits)
    write_file("kit_diary.txt", sample_kit_diary)
    expect run_command("--factors factors.csv --kits kits.csv --decimals 1 kit_diary.txt")
      == CommandResult { stdout: sample_rounded_output }
  })
}

test "a clean diary on standard input exits with 0" with scenarios {
  with_tool(() => {
    expect run_command(each("-f factors.csv", "-f factors.csv -"), input: "2027-01-03 Reef\n pH 8")
      == CommandResult { stdout: "{header}2,2027-01-03,Reef,pH,exact,8,,,,,pH 8\n" }
  })
}

test "input that can't be used exits with 2, and writes no CSV" with scenarios {
  with_tool(() => {
    expect run_command("-f x diary.txt") == refusal("x: no such file or folder")
    expect run_command("-f factors.csv y") == refusal("y: no such file or folder")
    expect run_command("-f factors.csv", input: [0xb0])
      == refusal("standard input: the text isn't UTF-8")

    write_file("inverted.csv", sample_factors.replace("4.427", "0.2259"))
    expect run_command("-f inverted.csv diary.txt") == refusal(
      "inverted.csv:4: this factor would confuse NO3 with NO3-N: expected one from 4 to 5"
    )
  })
}

test "the table is required, and --help says so" with scenarios {
  with_tool(() => {
    expect run_command("diary.txt").exit_code == 2
    expect run_command("--help").stdout.contains("--factors TABLE")
  })
}

test "a reader that goes away ends the tool with 141" with scenarios {
  with_tool(() => {
    process = start_command("-f factors.csv diary.txt")
    process.close_output()
    expect process.wait_for_exit(1m) == 141
  })
}
