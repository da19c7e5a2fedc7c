fn march(day: Int) -> Date { Date.of(2027, 3, day) else panic("that's a date") }

const signed = Answer { agrees: true, samples: none, from: none, by: "ann", at: Moment.epoch() }

test "each contract needs its own kind of consent" {
  answers: List<Answer?> = [
    none,
    Answer { ..signed, agrees: false, samples: "LOT" },
    signed,
    Answer { ..signed, samples: "LOT" },
  ]

  expect answers.map(answer => is_given(:notice, answer, march(1))) == [true, true, true, true]
  expect answers.map(answer => is_given(:signature, answer, march(1))) == [false, false, true, true]
  expect answers.map(answer => is_given(:samples, answer, march(1))) == [false, false, false, true]
}

test "consent from a date covers that day, and not the one before" {
  later = Answer { ..signed, from: march(10) }
  expect not is_given(:signature, later, march(9)) and is_given(:signature, later, march(10))
}
