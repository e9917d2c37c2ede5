import ./candidates { possible_for }
import ./helpers { scan }
import ./scans { Scan }
import ../town/town

fn ask(reading: Scan, fields: [Field] = Field.all) -> Question? {
  best_question(town.directory, possible_for(town.directory, reading, :first), fields)
}

test "the street is asked for when the number wouldn't help" {
  question = ask(scan("1?", "?ill Lane", ""), fields: [:street, :number]) else panic("no question")
  expect question.field == :street and question.worst_case(town.directory) == 1
  expect question.answers.map(answer => answer.doors[0].street) == ["Hill Lane", "Mill Lane"]
}

test "the field that leaves the fewest routes in doubt is the one asked for" {
  // Both streets change route after number 12, so only the zone is enough by itself.
  expect ask(scan("1?", "Ch???? Street", ""))?.field == Field.zone

  // The zone would leave Wren and Robin together, but the number settles it.
  expect ask(scan("?4", "High Street", "?"))?.field == Field.number
}

test "a tie goes to the field that leaves fewer candidates unsettled, and then has fewer answers" {
  // Either may leave three routes, but the number does so for 9 doors and the street for 55.
  expect ask(scan("??", "???? Street", "?"), fields: [:street, :number])?.field == Field.number

  // Either settles it, but there are four streets and only three zones.
  expect ask(scan("?", "?ill ????", "?"))?.field == Field.zone
}

test "numbers that lead to the same route are one answer" {
  question = ask(scan("?4", "High Street", "")) else panic("no question")
  numbers = question.answers.map(answer => answer.doors.map(door => Int(door.number)))
  expect numbers == [[4, 14], [24, 34, 44], [54, 64]]
}

test "the days are divided where the order ends" {
  question =
    ask(scan("21", "Quay Side", "4", name: "Tom Ashby", day: "1?")) else panic("no question")
  expect question.field == :day
  days = question.answers.map(answer => answer.days.map(date => Int(date.day)))
  expect days == [[10, 11, 12, 13, 14], [15, 16, 17, 18, 19]]
}

// Who's in each answer, by first name, which is empty for a name that fits nobody.
fn whom(question: Question) -> List<List<Text>> {
  question.answers.map(answer => {
    answer.names.map(name => name.residents.map(it => it.person.first_name).join(" or "))
  })
}

test "people who moved from other doors count as someone else" {
  question = ask(scan("55", "High Street", "2", name: "")) else panic("no question")
  expect question.field == :name
  expect whom(question)[0].has("") and whom(question)[0].has("Ida")
  expect whom(question)[1..] == [["Ada"], ["Ada or Ava"], ["Ava"]]
}

test "a name that fits two people is an answer of its own, even if it has the mover's candidates" {
  // Sam's order begins on the 25th, so his own letter might stay too.
  reading = scan("8", "Chapel Street", "2", name: "??? Tully", day: "2?")
  question = ask(reading, fields: [:name]) else panic("no question")
  expect whom(question) == [["Sam"], ["Sam or Sid"], ["Sid", ""]]
}

test "there's no question if the fields on offer tell nothing apart" {
  expect ask(scan("14", "?ill Lane", ""), fields: [:number, :name, :day]) is none
}

test "every street in town can be an answer" {
  expect ask(scan("", "", ""), fields: [:street])?.answers.size == 17
}
