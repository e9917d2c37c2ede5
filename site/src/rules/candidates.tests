import ./addresses { Resident }
import ./helpers { scan }
import ../town/town

fn destinations(reading: Scan) -> List<Text> {
  possible_for(town.directory, reading, :first)
    .candidates(town.directory)
    .map(it => it.destination().address())
}

test "only doors that exist are candidates" {
  expect destinations(scan("?4", "Mill Lane", "1")) == [4, 14, 24].map(n => "{n} Mill Lane")
  expect destinations(scan("?", "Quay Side", "")) == [1, 3, 5, 7, 9].map(n => "{n} Quay Side")
  expect destinations(scan("88", "Mill Lane", "1")).is_empty()
}

test "a sound address isn't second-guessed" {
  expect destinations(scan("14", "Mill Lane", "1")) == ["14 Mill Lane"]
}

test "an address that contradicts itself has a candidate for each mistake that would explain it" {
  expect destinations(scan("14", "Mill Lane", "3")) == ["14 Mill Lane", "14 Mill Road"]
  expect destinations(scan("16", "Quay Side", "")) == ["15 Quay Side", "17 Quay Side"]
}

test "a zero that may be under a smudge doesn't clear the sender of a mistake" {
  expect destinations(scan("?3", "Church Street", "1")).has("13 Church Street")
}

test "a letter is forwarded for the named person, and not for the rest of the house" {
  expect destinations(scan("7", "Pear Row", "1", name: "Ida Pell")) == ["9 Rope Walk"]
  expect destinations(scan("7", "Pear Row", "1", name: "Ivo Pell")) == ["7 Pear Row"]
  expect destinations(scan("9", "Pear Row", "1", name: "Ida Pell")) == ["9 Pear Row"]
}

test "capitals make no difference to a name" {
  expect destinations(scan("7", "Pear Row", "1", name: "IDA PELL")) == ["9 Rope Walk"]
}

test "a name that fits several has a candidate wherever each of them would get it that day" {
  expect destinations(scan("7", "Pear Row", "1", name: "I. Pell")) == ["7 Pear Row", "9 Rope Walk"]
  expect destinations(scan("55", "High Street", "2", name: "Miss Quill", day: "11"))
    == ["55 High Street", "8 Rose Walk"]
  expect destinations(scan("55", "High Street", "2", name: "Miss Quill", day: "12"))
    == ["8 Rose Walk", "4 Well Street"]
}

test "people share a name only if they're listed at one door" {
  ida = town.directory.orders[0]
  ivo = town.directory.stayers[0]
  next_door = Resident { ..ivo, door: town.door(9, "Pear Row") }
  directory = Directory(town.directory.stretches, [ida], stayers: [next_door])
  possible = possible_for(directory, scan("7", "Pear Row", "1", name: "I. Pell"), :first)
  expect possible.candidates(directory) == [Candidate { door: ida.from, order: ida }]
  expect possible.is_sure_of(ida)
}

test "a smudged name may always be someone else's" {
  expect destinations(scan("7", "Pear Row", "1", name: "Ida Pel?")) == ["7 Pear Row", "9 Rope Walk"]
}

test "a smudged postmark matters only if it straddles an end of the order" {
  expect for_tom_on("0?") == ["12 Hill Lane"] and for_tom_on("14") == ["12 Hill Lane"]
  expect for_tom_on("1?") == ["21 Quay Side", "12 Hill Lane"]
  expect for_tom_on("15") == ["21 Quay Side"]
}

fn for_tom_on(day: Str) -> List<Text> {
  destinations(scan("21", "Quay Side", "4", name: "Tom Ashby", day: day))
}
