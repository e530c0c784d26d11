// These tests run the real main on a simulated machine.
import server/scenarios { CommandResult, run_command }

const wedding: [u8] = embed "../examples/wedding.txt"
const wedding_report: [u8] = embed "../examples/wedding.report"
const readme: [u8] = embed "../README.md"

fn with_tool(scene: fn()) {
  scenarios.run(
    main,
    autostart: false,
    files: [("wedding", wedding), ("binary", [u8(0xff)][..])],
    scene,
  )
}

test "the example gives its report" with scenarios {
  with_tool(() => {
    expect run_command("run wedding") == CommandResult { stdout: wedding_report.utf8_lossy() }
  })
}

test "README.md's first run prints what it shows" with scenarios {
  [_, commands, _, shown, ..] = readme.utf8_lossy().split_text("```") else panic("no example")
  [_, input] = commands.trim_suffix("END\n").split_text("run - <<'END'\n") else panic("no scenario")
  with_tool(() => {
    expect run_command("run -", input: input) == CommandResult { stdout: shown.trim_start() }
  })
}

test "jobs that fail, and a crash that never strikes, are reported" with scenarios {
  input = """
    survive 0
    patience 1m
    machine ann 1MB/s directory
    machine bob 1MB/s holder
    machine cat 1kB/s
    at 0s ann reads
    at 0s ann crashes during download
    at 1m cat writes slow 9MB
    at 2m ann writes quick 1kB
    at 1h bob crashes
    at 1h bob reads
    at 1h bob writes late 1kB
    at 2h ann reads
    at 3h cat crashes during advertising
    at 3h cat reads
    """

  with_tool(() => {
    output = run_command("run -", input: input).stdout
    for line in [
      "0:00:00  ann      has read nothing\n",
      "cat      stops uploading slow (v1.1), as quick (v1.2) has replaced it\n",
      "1:00:00  bob      is down, and can't read\n",
      "1:00:00  bob      is down, and can't write late\n",
      "2:01:10  ann      gives up downloading quick (v1.2)\n",
      "cat      is interrupted while confirming quick (v1.2)\n",
      "never  ann      crashes during download for good\n",
      "2:00:00  2:01:10  ann     (didn't finish)    0 B\n",
    ] {
      expect output.contains(line)
    }
  })
}

test "each kind of mistake has its exit code" with scenarios {
  with_tool(() => {
    expect run_command("run -", input: "\nloss lots") == CommandResult {
      exit_code: 1,
      stderr: "quorums: line 2: expected a percentage from 0% to 100%, but found \"lots\"\n",
    }

    expect run_command("run binary")
      == CommandResult { exit_code: 1, stderr: "quorums: the scenario isn't UTF-8\n" }
    expect run_command("run x")
      == CommandResult { exit_code: 2, stderr: "quorums: \"x\": no such file or folder\n" }
    expect run_command("dance").exit_code == 2
    expect run_command("--help").stdout.contains("usage")
  })
}

test "a repair more often than hourly is a mistake in the scenario" with scenarios {
  input = """
    survive 1
    latency 0s
    machine ann 1MB/s directory
    machine attic 1MB/s holder
    machine garage 1MB/s holder
    machine cousin 1MB/s holder
    at 0h ann writes picnic 5MB
    at 1h ann repairs every 59m until 9h
    """

  with_tool(() => {
    expect run_command("run -", input: input) == CommandResult {
      exit_code: 1,
      stderr: "quorums: line 8: expected a time from 1h to 3650d, but found \"59m\"\n",
    }
  })
}

test "space on a machine that isn't a holder, or too little of it, is a mistake" with scenarios {
  (input, mistake) = each(
    (
      "survive 0\nmachine attic 1MB/s holder space 1MB\nmachine ann 1MB/s directory space 20GB\n",
      "a holder, as only those have space, but found \"ann\"",
    ),
    (
      "survive 0\nmachine ann 1MB/s holder directory space 20GB\n"
        + "machine attic 1MB/s holder space 999kB\n",
      "a size from 1MB to 100TB, but found \"999kB\"",
    ),
  )

  with_tool(() => {
    expect run_command("run -", input: input)
      == CommandResult { exit_code: 1, stderr: "quorums: line 3: expected {mistake}\n" }
  })
}

test "an invented scenario depends on just its options, and can be played" with scenarios {
  with_tool(() => {
    invented = run_command("invent --seed 7 --edits 1").stdout
    expect run_command("invent --seed 7 --edits 1").stdout == invented
    expect run_command("invent --seed 8 --edits 1").stdout != invented
    expect run_command("run -", input: invented).stdout.contains("visitor  has read")
    expect run_command("invent --survive 6").exit_code == 2
  })
}
