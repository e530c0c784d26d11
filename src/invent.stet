// Makes up an unlucky family's scenario, as text that can be edited and played.
import random
import ./scenario { Stage }

// Five failures need 11 holders, and there are names for just that many.
pub type Failures = Int where 0 <= it <= 5
pub type Edits = Int where 1 <= it <= 1000

const relatives: List<Text> = ["ann", "tim", "gran", "uncle", "niece"]

const shelves: List<Text> = [
  "attic", "garage", "cellar", "shed", "study", "loft", "den", "cabin", "barn", "porch", "pantry",
]

const minutes_between_edits = 120

// Up to `failures` holders die for good, and there are enough others for writes to carry on. The
// last read is by a visitor, whose machine never crashes, long after the last edit.
pub fn invent(seed: Int, failures: Failures, edits: Edits) -> Text {
  var rng = random.new(seed)
  holders = shelves[..2 * failures + 1]
  var text = "seed {seed}\nsurvive {failures}\nloss {rng.below(4)}%\nrepeats {rng.below(4)}%\n\n"
  for name in relatives { text += "machine {name} {speed(edit rng)} directory\n" }
  for name in holders { text += "machine {name} {speed(edit rng)} holder\n" }
  text += "machine visitor {speed(edit rng)}\n"

  last_minute = edits * minutes_between_edits
  for name in rng.sample(holders, Size(rng.between(0, failures))) {
    text += "{at(rng.below(last_minute))} {name} crashes\n"
  }

  for edit_number in 1..=edits { text += "\n" + invent_edit(edit rng, edit_number, holders) }
  text + "\n{at(last_minute + 48 * 60)} visitor reads\n"
}

// One write, and perhaps a rival's, with a crash or two and some reads.
fn invent_edit(edit rng: random.Rng, number: Int, holders: [Text]) -> Text {
  start = (number - 1) * minutes_between_edits
  writer = pick(edit rng, relatives)
  var text = ""
  for victim in [writer, pick(edit rng, holders)] {
    if rng.chance(0.4) {
      stage = Stage.all[rng.below(Stage.all.size)]

      // A holder takes no part in advertising, so that crash would never strike.
      if stage is :advertising and victim != writer { continue }
      text += "{at(start)} {victim} crashes during {stage.name} for {rng.between(1, 45)}m\n"
    }
  }

  text += "{at(start)} {writer} writes edit-{number} {rng.between(100, 900)}MB\n"
  if rng.chance(0.3) {
    rival = pick(edit rng, relatives)
    text += "{at(start + rng.below(20))} {rival} writes rival-{number} {rng.between(100, 900)}MB\n"
  }

  for minute in List.filled_by(2, _ => start + rng.below(minutes_between_edits)).sorted() {
    text += "{at(minute)} {pick(edit rng, relatives)} reads\n"
  }

  text
}

fn pick(edit rng: random.Rng, names: [Text]) -> Text { names[rng.below(names.size)] }

fn speed(edit rng: random.Rng) -> Text { "{100 * rng.between(2, 20)}kB/s" }

fn at(minute: Int) -> Text { "at {minute / 60}h{(minute % 60).zero_pad(2)}m" }
