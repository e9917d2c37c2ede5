// The people whom the directory lists, and the ways in which their names may be written.

pub table Title | word: Str {
  mr            | "Mr"
  mrs           | "Mrs"
  miss          | "Miss"
}

pub data Person { title: Title, first_name: Text, surname: Text }

// This is the directory's spelling, as in "Mrs Ida Pell".
pub fn Person.name(self) -> Text { "{@title.word} {@first_name} {@surname}" }

// Every name that fits the person: their surname, behind their title, their first name or initial,
// or both.
pub fn Person.forms(self) -> List<Text> {
  initial = @first_name.first_chars(1)
  titles: List<Text> = [@title.word, "{@title.word}."]
  firsts: List<Text> = [@first_name, initial, "{initial}."]
  both = titles.flat_map(title => firsts.map(first => "{title} {first}"))
  (firsts + both + titles).map(front => "{front} {@surname}")
}

// Only the capitals may differ.
pub fn Person.is_called(self, name: Str) -> Bool {
  written = name.lower_ascii()
  @forms().any(form => form.lower_ascii() == written)
}
