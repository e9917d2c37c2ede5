// The people whom the directory lists, and the ways in which their names may be written.

pub table Title | word: Str {
  mr            | "Mr"
  mrs           | "Mrs"
  miss          | "Miss"
}

pub data Person { title: Title, first_name: Text, surname: Text }

// This is the directory's spelling, as in "Mrs Ida Pell".
pub fn Person.name(self) -> Text { "{@title.word} {@first_name} {@surname}" }

// A name is a surname with a title, a first name or initial, or both, in front. A title or an
// initial may have a full stop.
pub spec fn Person.is_written(self, name: Str) -> Bool {
  opaque

  initial = @first_name.first_chars(1)
  any title in ["", "{@title.word} ", "{@title.word}. "] {
    any first in ["", "{@first_name} ", "{initial} ", "{initial}. "] {
      not (title.is_empty() and first.is_empty()) and name == "{title}{first}{@surname}"
    }
  }
}

// Only the capitals may differ.
pub spec fn Person.goes_by(self, name: Str) -> Bool {
  any form: Text {
    @is_written(form) and form.lower_ascii() == name.lower_ascii()
  }
}

pub fn Person.forms(self) -> List<Text> {
  claim every name: Text { result.has(name) == @is_written(name) }

  initial = @first_name.first_chars(1)
  titles: List<Text> = [@title.word, "{@title.word}."]
  firsts: List<Text> = [@first_name, initial, "{initial}."]
  both = titles.flat_map(title => firsts.map(first => "{title} {first}"))
  (firsts + both + titles).map(front => "{front} {@surname}")
}

pub fn Person.is_called(self, name: Str) -> Bool {
  claim result == @goes_by(name)

  written = name.lower_ascii()
  @forms().any(form => form.lower_ascii() == written)
}
