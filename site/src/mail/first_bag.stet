// The first bag is packed by hand, so that a new clerk meets each kind of trouble in a good order.
import ./letters { Home, Letter }
import ../town/town

pub const contents = List.filled_by(troubles.size, i => Letter { ..troubles[i], style: u16(i) })

const troubles: List<Letter> = [
  // Two streets fit, and the number makes no difference.
  letter("Edith Crane", "1[4]", "[Mi]ll Lane", "?", day: "04", home: at(14, "Mill Lane")),
  // Four doors fit, and one carrier goes to them all.
  letter(
    "Arthur Bloom",
    "[2]2",
    "Market [Str]eet",
    "[4]",
    day: "05",
    home: at(22, "Market Street"),
  ),
  // Three carriers share the High Street.
  letter("Dr Wynn Hale", "[3]4", "High Street", "", day: "07", home: at(34, "High Street")),
  // She has moved.
  letter("Ida Pell", "7", "Pear Row", "[1]", day: "08", home: at(9, "Rope Walk")),
  // Mill Lane isn't in zone 3, and only the note says which part is wrong.
  letter(
    "Ruth Tanner",
    "6",
    "Mill Lane",
    "3",
    day: "11",
    note: "by the duck pond",
    home: at(6, "Mill Road"),
  ),
  // His order ran out on the 14th.
  letter("Tom Ashby", "21", "Quay Side", "4", day: "1[7]", home: at(21, "Quay Side")),
  // This would be well out to sea.
  letter("Captain Orr", "88", "Quay Side", "4", day: "18", home: :nowhere),
  // Two sisters left one house for different ends of town.
  letter("A[v]a Quill", "55", "High Street", "2", day: "20", home: at(4, "Well Street")),
  // Ida's brother stayed behind.
  letter("Ivo Pell", "7", "Pe[ar] Row", "1", day: "21", home: at(7, "Pear Row")),
  // Nobody can read the street, so it comes down to the zone.
  letter("Bea Holloway", "9", "Ro?e Walk", "[4]", day: "22", home: at(9, "Rope Walk")),
  // The spelling is wrong, but there's only one street that it could mean.
  letter("Owen Pike", "5", "Chaple Street", "2", day: "22", home: at(5, "Chapel Street")),
  // This one takes two questions.
  letter("Hugh M[ars]h", "26", "[M]ill Lane", "", day: "23", home: at(5, "Peat Row")),
]

fn letter(
  name: Str,
  number: Str,
  street: Str,
  zone: Str,
  day: Str = "",
  note: Str = "",
  home: Home = :unknown,
) -> Letter {
  Letter { name, number, street, zone, day, note, home }
}

fn at(number: Int, street: Str) -> Home { :door(town.door(number, street)) }
