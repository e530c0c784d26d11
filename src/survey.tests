import ./samples { held_by, record, version }

const layout = Layout { directories: 1, holders: 4, failures: 1 }

fn check(holder: Size) -> Message { :to_holder(holder, :check(version(1))) }

test "it asks every holder, and then just the silent ones, until all have answered" {
  var survey = Survey(layout, record(1))
  expect survey.requests() == [check(0), check(1), check(2), check(3)]
  survey.note_stored(0, version(1), 2)
  survey.note_stored(1, version(1), 2)
  survey.note_stored(2, version(2), 2)
  survey.note_stored(3, version(1), 0)
  expect survey.requests() == [check(2)] and survey.answer_count() == 3 and not survey.is_over()
  survey.note_stored(2, version(1), 0)
  expect survey.is_over()
}

test "it's over at the tenth timeout, even if answers came in between" {
  var survey = Survey(layout, record(1))
  for timeout in 0..10 {
    expect not survey.is_over()
    if timeout == 5 { survey.note_stored(0, version(1), 2) }
    survey.note_timeout()
  }

  expect survey.is_over()
}

test "whole copies come in the record's order, and then the scenario's" {
  var survey = Survey(Layout { ..layout, holders: 6 }, held_by(1, [4, 5, 2]))
  for holder in [Size(3), 2, 0, 4] { survey.note_stored(holder, version(1), 2) }
  survey.note_stored(1, version(1), 1)
  survey.note_stored(3, version(1), 1)
  expect survey.whole_on_record() == [4, 2]
  expect survey.whole_copies() == [4, 2, 0, 3]
}
