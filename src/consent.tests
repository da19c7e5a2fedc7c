import ./examples { day, lot, signed }

fn batch_on(on: Int) -> Batch { examples.batch("B1", "TH", on, 100, "ACME").batch }

test "each contract needs its own kind of consent" {
  answers: List<Answer?> = [
    none,
    Answer { ..signed(), agrees: false, samples: "LOT" },
    signed(),
    Answer { ..signed(), samples: "LOT" },
  ]

  expect answers.map(answer => is_given(:notice, answer, lot("LOT"), batch_on(1)))
    == [true, true, true, true]
  expect answers.map(answer => is_given(:signature, answer, lot("LOT"), batch_on(1)))
    == [false, false, true, true]
  expect answers.map(answer => is_given(:samples, answer, lot("LOT"), batch_on(1)))
    == [false, false, false, true]
}

test "consent from a date covers that day, and not the one before" {
  later = Answer { ..signed(), from: day(10) }
  expect not is_given(:signature, later, none, batch_on(9))
    and is_given(:signature, later, none, batch_on(10))
}
