import ../rules/readings { fits }

type Stroke = letter | capital | space | blot | open_smear | close_smear

table typed(stroke: Stroke) -> Str {
  :letter      => "a"
  :capital     => "B"
  :space       => " "
  :blot        => "?"
  :open_smear  => "["
  :close_smear => "]"
}

fn written(ink: Str) -> Letter {
  Letter { name: ink, number: "", street: "", zone: "", day: "" }
}

// The proofs start from a scan, and suppose that it's true of the envelope.
test "the machine never misreads what a person can see" (strokes: List<Stroke>) {
  ink = strokes.map(stroke => typed(stroke)).join("")
  seen = ink.replace("[", "").replace("]", "").words().list().join(" ")
  expect written(ink).spelled(:name) == seen
  expect written(ink).scan().name.size == seen.size and fits(written(ink).scan().name, seen)
}

test "a pasted no-break space or tab is read as the space that it looks like" {
  expect written("Ida\u{a0}Pell").scan().name == "Ida Pell"
  expect written("\u{a0}Ida \tPell\t").scan().name == "Ida Pell"
}

test "each field of the scan comes from the same field of the envelope" {
  letter = Letter {
    name: "K[i]t",
    number: "1?",
    street: "[Mill] Lane",
    zone: "3",
    day: "2[8]",
    month: 2,
  }

  expect Field.all.map(field => "{letter.scan().reading(field)}")
    == ["???? Lane", "1?", "3", "K?t", "2?"]
  expect letter.scan().month == town.date(2, 1).year_month()
}

// A gap stands for one byte, so this would fail for a street or a person with an accent.
test "every street and every name in town can be found under a smear" {
  names = town.directory.residents().flat_map(it => it.person.forms())
  for text in town.directory.stretches.map(it => it.street) + names {
    expect fits(machine_reading("[{text}]"), text)
  }
}
