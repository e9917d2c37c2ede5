import ./helpers { is_theirs }
import ../town/town

const ida = Person { title: :mrs, first_name: "Ida", surname: "Pell" }

test "a name fits when every part that it has is theirs" {
  for name in ["Mrs Ida Pell", "Mrs. I. Pell", "mrs i pell", "Mrs Pell", "IDA PELL", "I Pell"] {
    expect ida.is_called(name)
  }

  for name in [
    "Pell", "Mrs Ida", "Miss Ida Pell", "Mr Pell", "Dr Ida Pell", "Mrs J. Pell", "Id Pell",
    "Ida. Pell", "Ida I. Pell", "Ida Mrs Pell", "I.Pell", "Ida Pells", "",
  ] {
    expect not ida.is_called(name)
  }
}

test "of all the names with up to three words in front, just those fit that the slow rule allows" {
  words: List<Text> = [
    "", "Mr", "Mr.", "Mrs", "mrs.", "Miss", "Miss.", "Ida", "Ida.", "IVO", "I", "i.", "J.", "Pell",
  ]
  for first in words {
    for second in words {
      for third in ["", "Ida", "I."] {
        name = "{first} {second} {third} Pell".words().list().join(" ")
        for person in [ida, town.directory.stayers[0].person] {
          expect person.is_called(name) == is_theirs(name, person)
        }
      }
    }
  }
}
