const machines = "machine ann 2MB/s directory holder\nmachine bob 500kB/s holder\n"

fn mistake_in(text: Str) -> Text {
  _ = parse(text) catch e { return e.message }
  "no mistake"
}

test "every kind of line is read" {
  scenario = parse("""
    survive 0  # Living dangerously.
    latency 1s
    loss 25%
    repeats 50%
    patience 1h30m
    seed -4

    machine ann 2MB/s holder directory
    machine bob 500kB/s
    machine cat 1kB/s holder
    at 2d bob writes picnic 1.5GB
    at 0s cat reads
    at 0s cat repairs
    at 1m ann crashes
    at 1m ann crashes for 5m
    at 1m ann crashes during upload
    at 1m ann crashes during cleanup for 1h
    """)

  expect scenario.layout() == Layout { directories: 1, holders: 2, failures: 0 }
  expect scenario.directories == [0] and scenario.holders == [0, 2]
  expect scenario.machines[1] == Machine { name: "bob", speed: 500_000 }
  expect scenario.conditions
    == Conditions { latency: 1s, loss: 0.25, repeats: 0.5, seed: -4, patience: 90m }
  expect scenario.steps[0]
    == Step { time: 48h, machine: 1, action: :start(:write("picnic", 1_500_000_000)) }
  expect scenario.steps[1..].map(step => step.action) == [
    :start(:read),
    :start(:repair),
    :crash(Crash {}),
    :crash(Crash { downtime: 5m }),
    :crash(Crash { stage: :upload }),
    :crash(Crash { stage: :cleanup, downtime: 1h }),
  ]
}

test "a holder's line may end with its space" {
  (word, bytes) = each(("1MB", 1_000_000), ("4500kB", 4_500_000), ("100TB", 100_000_000_000_000))
  scenario = parse("{machines}machine space 1MB/s holder directory space {word}")
  expect scenario.machines.map(machine => machine.space) == [none, none, Space(bytes)]
  expect scenario.directories == [0, 2] and scenario.holders == [0, 1, 2]
}

test "a recurring repair stands for its steps, up to and including its end" {
  (end, times) =
    each(("1h", ["1h"][..]), ("3h59m", ["1h", "2h30m"][..]), ("4h", ["1h", "2h30m", "4h"][..]))
  later = "at 1h ann reads"
  expect parse("{machines}at 1h bob repairs every 90m until {end}\n{later}").steps
    == parse(machines + times.map(when => "at {when} bob repairs\n").join("") + later).steps
}

test "a bad line is refused, with its number and the word at fault" {
  (line, word) = each(
    ("machine ann 1MB/s", "ann"),
    ("machine cat 999B/s", "999B/s"),
    ("machine cat 1MB", "1MB"),
    ("machine cat 8Mb/s", "8Mb/s"),
    ("machine cat 1MB/s reader", "reader"),
    ("machine cat 1MB/s holder space 999kB", "999kB"),
    ("machine cat 1MB/s holder space 100000000000001B", "100000000000001B"),
    ("machine cat 1MB/s holder space lots", "lots"),
    ("machine cat 1MB/s holder space", "space"),
    ("machine cat 1MB/s space 20GB holder", "space"),
    ("machine cat 1MB/s holder space 1GB space 2GB", "space"),
    ("machine cat 1MB/s directory space 20GB", "cat"),
    ("machine cat 1MB/s space 20GB", "cat"),
    ("at 1h cat reads", "cat"),
    ("at -1s ann reads", "-1s"),
    ("at 3651d ann reads", "3651d"),
    ("at 1h ann dances", "dances"),
    ("at 1h ann writes x 0B", "0B"),
    ("at 1h ann writes x 1001GB", "1001GB"),
    ("at 1h ann crashes during lunch", "lunch"),
    ("at 1h ann repairs every 59m until 9h", "59m"),
    ("at 1h ann repairs every 0s until 1h", "0s"),
    ("at 1h ann repairs every 1h until 59m", "59m"),
    ("at 1h ann repairs every 1h until 3651d", "3651d"),
    ("at 1h ann repairs every 1h", "repairs every 1h"),
    ("at 1h ann reads every 1h until 2h", "reads every 1h until 2h"),
    ("survive -1", "-1"),
    ("survive many", "many"),
    ("loss 101%", "101%"),
    ("repeats nan%", "nan%"),
    ("patience 8d", "8d"),
    ("latency 3650d", "3650d"),
    ("seed x", "x"),
    ("latency", "latency"),
  )

  message = mistake_in(machines + line)
  expect message.starts_with("line 3: expected ") and message.ends_with(", but found \"{word}\"")
}

test "a speed means what it says, or else is refused" {
  (prefix, scale) = each(
    ("", 1),
    ("k", 1000),
    ("K", 1000),
    ("Ki", 1024),
    ("m", 1_000_000),
    ("M", 1_000_000),
    ("Mi", 1024 * 1024),
    ("G", 1_000_000_000),
  )

  (unit, bits) = each(("B/s", 8), ("Bps", 8), ("b/s", 1), ("bit/s", 1), ("bps", 1))
  scenario = parse("{machines}machine cat 8000{prefix}{unit}") catch _ {
    expect unit != "B/s"
    return
  }

  expect 8 * scenario.machines[2].speed == 8000 * scale * bits
}

test "there have to be enough nodes" {
  expect mistake_in("") == "no machine is a directory"
  expect mistake_in(machines + "survive 2") == "to survive 2 failures takes 3 holders, not 2"
  expect mistake_in(machines) == "no mistake"
}
