// Plays the scenarios whose whole reports the owner has given. In cases/, each NAME.txt is a
// scenario that begins by saying what it shows, and NAME.report is what it has to print.
//
// They're copies, since the owner's .jsonl files are rewritten or removed between tickets.
import ./report
import ./scenario
import ./simulation

const files = embed "cases/"

fn contents_of(name: Str) -> Text {
  (_, bytes) = files.first_where(file => file.0 == name) else panic("cases/ has no {name}")
  bytes.utf8_lossy()
}

test "each of the owner's scenarios prints its report" {
  name = each(Set.of(files.map(file => copy file.0.cut('.').0)).keys())
  run = simulation.run(scenario.parse(contents_of("{name}.txt")))
  expect report.render(run) == contents_of("{name}.report")
}
