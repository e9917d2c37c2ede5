// Packs every bag after the first. A bag's number decides what's in it, so friends can compare.
import random { Rng }
import ./damage { blot, first_word, misspell, one_of, smear }
import ./first_bag
import ./letters { Letter }
import ../rules/addressees { addressee_of }
import ../rules/addresses { Door, Resident }
import ../rules/candidates { Candidate }
import ../rules/inquiries { Inquiry }
import ../rules/short_forms { Ending }
import ../town/plan { Landmark }
import ../town/town

type Trouble =
  | smeared_street
  | smeared_number
  | soaked
  | blotted_street
  | harmless
  | smeared_name
  | smeared_day
  | contradiction
  | misspelled
  | no_such_door
  | short_street
  | short_mover
  | short_stayer

const recipe: List<Trouble> = Trouble.all + [:smeared_street, :contradiction]

const first_names: List<Text> = [
  "Eve", "Roy", "Kit", "Joan", "Fred", "Vera", "Alfie", "Mabel", "Cyril", "Doris", "Wilfred",
  "Priya",
]

const surnames: List<Text> = [
  "Bunce", "Hatch", "Moss", "Noakes", "Plum", "Rudd", "Singh", "Tripp", "Vane", "Whelan", "Yeo",
  "Zeller",
]

const lost_streets: List<Text> = ["Abbey Road", "Gasworks Lane", "Old Ferry Road", "Tanyard Row"]

pub fn pack(number: Int) -> List<Letter> {
  if number == 1 { return first_bag.contents }

  var rng = random.new(number), troubles = recipe
  rng.shuffle(edit troubles)
  troubles.map(trouble => letter_with(edit rng, trouble))
}

// Most damage turns out not to matter, or not to be fair, so this tries until it has some that is.
fn letter_with(edit rng: Rng, trouble: Trouble) -> Letter {
  loop {
    letter = propose(edit rng, trouble)
    if is_fair(letter, trouble) { return letter }
  }
}

fn propose(edit rng: Rng, trouble: Trouble) -> Letter {
  // The four troubles that `return` below throw this letter away, but it has to be drawn for them
  // too. Every bag after the first depends on those draws, and would hold other letters without
  // them.
  door = one_of(edit rng, town.doors)
  var letter =
    addressed(edit rng, "{one_of(edit rng, first_names)} {one_of(edit rng, surnames)}", door)
  match trouble {
    :smeared_street => smear_street(edit rng, edit letter)
    :short_street => {
      letter.street = shortened(edit rng, letter.street)
      smear_street(edit rng, edit letter)
    }
    :short_mover => return with_short_name(
      edit rng,
      town.directory.residents().filter(it => not town.directory.stayers.has(it)),
    )
    :short_stayer => return with_short_name(edit rng, town.directory.stayers)
    :smeared_number =>
      (letter.number, letter.zone) = (smear(edit rng, letter.number, 1), "[{letter.zone}]")
    :soaked | :harmless => soak(edit rng, edit letter)
    :blotted_street =>
      (letter.street, letter.zone) = (blot(edit rng, letter.street), "[{letter.zone}]")
    :smeared_name | :smeared_day => return for_old_address(edit rng, trouble)
    :contradiction => contradict(edit rng, edit letter, door)
    :misspelled => letter.street = misspell(edit rng, letter.street)
    :no_such_door => {
      if rng.chance(0.5) {
        letter.number = "{door.number + 35}"
      } else {
        letter.street = one_of(edit rng, lost_streets)
      }

      letter.home = :nowhere
    }
  }

  letter
}

fn addressed(edit rng: Rng, name: Str, door: Door) -> Letter {
  day = rng.between(1, 30)
  order = town.directory.orders.first_where(
    it => it.from == door and it.person.is_called(name) and it.covers(town.date(6, day))
  )
  Letter {
    name,
    number: "{door.number}",
    street: door.street,
    zone: "{door.zone}",
    day: day.zero_pad(2),
    home: :door(order?.to else door),
    style: u16(rng.below(60_000)),
  }
}

fn smear_street(edit rng: Rng, edit letter: Letter) {
  letter.street = smear(edit rng, letter.street, 5)
  letter.zone = one_of<Text>(edit rng, ["", "?"])
}

// A Row, a Walk or a Side has no short form, and stays as it is.
fn shortened(edit rng: Rng, street: Str) -> Text {
  ending = Ending.all.first_where(it => street.ends_with(it.full)) else return street
  street.trim_suffix(ending.full) + one_of(edit rng, [ending.short, ending.dotted])
}

// The name leaves out the first name, but still fits only one person, or no clerk could settle it.
fn with_short_name(edit rng: Rng, residents: [Resident]) -> Letter {
  loop {
    resident = one_of(edit rng, residents)
    name = one_of(edit rng, resident.person.forms())
    if name.contains(resident.person.first_name) { continue }
    if addressee_of(town.directory, name).residents != [resident] { continue }
    letter = addressed(edit rng, name, resident.door)
    return Letter { ..letter, name: smear(edit rng, name, 3) }
  }
}

fn soak(edit rng: Rng, edit letter: Letter) {
  letter.number = smear(edit rng, letter.number, 2)
  letter.street = smear(edit rng, letter.street, 7)
  letter.zone = "[{letter.zone}]"
}

// A letter to a door that someone has left. It may be for a relative who's still there.
fn for_old_address(edit rng: Rng, trouble: Trouble) -> Letter {
  order = one_of(edit rng, town.directory.orders)
  mover = order.person.first_name
  surname = order.person.surname
  relative = one_of(edit rng, first_names.filter(name => name.size == mover.size))
  given: Text = if trouble == :smeared_name and rng.chance(0.4) { relative } else { mover }
  var letter = addressed(edit rng, "{given} {surname}", order.from)
  if trouble == :smeared_name {
    letter.name = "[{given}] {surname}"
  } else {
    letter.day = smear(edit rng, letter.day, 2)
  }

  letter
}

fn contradict(edit rng: Rng, edit letter: Letter, door: Door) {
  match rng.below(4) {
    0 => letter.zone = "{rng.between(1, 4)}"
    1 => letter.number = "{door.number % 10 * 10 + door.number / 10}"
    else =>
      letter.street = "{first_word(door.street)} {one_of(edit rng, ["Lane", "Road", "Street"])}"
  }

  letter.note = "near the {nearest_landmark(door).title}"
}

fn nearest_landmark(door: Door) -> Landmark {
  Landmark.all.min_by(it => it.distance_to(door).to_int_clamped(0, 1000))
    else panic("the town has no landmarks")
}

// Whether the letter has the trouble that was wanted, and a careful clerk could get it right.
fn is_fair(letter: Letter, trouble: Trouble) -> Bool {
  inquiry = Inquiry(town.directory, letter.scan())
  stage = inquiry.stage
  match (trouble, letter.home) {
    (:no_such_door, _) => stage is :offering([])
    (:harmless | :misspelled, :door(door)) =>
      stage == :routed(door.route) and letter.street != door.street
    (:contradiction, :door(door)) =>
      stage is :offering(_) and landmark_points_to(door, inquiry.suggestions())
    (:short_street, _) => stage is :asking(_)
      and Ending.all.any(it => letter.spelled(:street).trim_suffix(".").ends_with(it.short))
    else => stage is :asking(_)
  }
}

// On the map, this is about the width of a block between its houses.
const plainly_farther = 70.0

// Whether the note on the envelope points to this door's route, and clearly to no other.
fn landmark_points_to(door: Door, candidates: [Candidate]) -> Bool {
  landmark = nearest_landmark(door)
  rivals = candidates.filter(it => it.route() != door.route)
  candidates.has(Candidate { door })
    and rivals.all(
      it => landmark.distance_to(it.door) > landmark.distance_to(door) + plainly_farther
    )
}
