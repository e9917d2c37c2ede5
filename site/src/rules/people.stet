// The people whom the directory lists, and the ways in which their names may be written.

pub table Title | word: Str {
  mr            | "Mr"
  mrs           | "Mrs"
  miss          | "Miss"
}

pub data Person { title: Title, first_name: Text, surname: Text }

// This is the directory's spelling, as in "Mrs Ida Pell".
pub fn Person.name(self) -> Text { "{@title.word} {@untitled()}" }

pub fn Person.untitled(self) -> Text { "{@first_name} {@surname}" }
