// A form for writing a badly addressed letter of one's own, and seeing what the page makes of it.
import time
import ./blotter { Blotter }
import ./town_map { TownMap }
import ../drawing/pins { highlights_for }
import ../mail/letters { Letter }
import ../mail/shifts { Case }
import ../rules/scans { Scan }
import ../words/prompts { prompt_for }

table Example | title: Str         | person: Str    | number: Str | street: Str       | zone: Str | day: Str {
  soaked      | "Left in the rain" | "Joan Rudd"    | "1[6]"      | "Ch[urch] Street" | "[3]"     | "12"
  muddled     | "Muddled"          | "Roy Hatch"    | "12"        | "Church Street"   | "3"       | "09"
  moved       | "Moved away"       | "[Nora] Finch" | "10"        | "Bell Street"     | "3"       | "1[8]"
}

fn letter_from(example: Example) -> Letter {
  Letter {
    name: example.person,
    number: example.number,
    street: example.street,
    zone: example.zone,
    day: example.day,
    style: 7,
  }
}

// The draft is kept here, so that it lasts while the writer looks something up in the directory.
var draft = letter_from(:soaked)

// A letter with no name isn't for anyone who has moved, whereas one with a smudged name might be.
fn finished(letter: Letter) -> Letter {
  if letter.spelled(:name).is_empty() { Letter { ..letter, name: "The Occupier" } } else { letter }
}

fn problem_with(letter: Letter) -> Text? {
  scan = letter.scan()
  if scan.number.is_empty() and scan.street.is_empty() {
    return "Give it at least a number or a street."
  }

  // The postmark is judged as a person reads it, smears and all.
  by_eye = Scan { ..scan, day: letter.spelled(:day) }
  if by_eye.days().any(day => by_eye.fits_day(day)) { return none }
  "{time.month_names[letter.month - 1]} has no such day."
}

pub view Composer(on.post: Letter) {
  live case = Case(finished(@draft))
  live problem = problem_with(@draft)
  live prompt = prompt_for(@case.inquiry)

  <div class="workspace">
    <div class="stack">
      <Blotter case={@case}/>
      <form class="card" on.submit={if @problem is none { on.post(@case.letter) }}>
        <p class="muted">
          "Type "
          <code>"?"</code>
          " for each blotted character, and put "
          <code>"[brackets]"</code>
          " round ink that's only smeared."
        </p>
        <Fields/>
        if @problem is some(message) { <p class="danger" role="alert">{message}</p> }
        <Examples/>
        <footer>
          <button class="primary" disabled={@problem is not none}>"Put it on the desk"</button>
        </footer>
      </form>
    </div>
    <div class="stack">
      <TownMap highlights={highlights_for(@case.inquiry)}/>
      <p class="card forecast" role="status">
        <strong>{@prompt.title}</strong> {@prompt.lines.join(" ")}
      </p>
    </div>
  </div>
}

view Examples() {
  <div class="examples">
    <span class="muted">"Or try:"</span>
    for example in Example.all {
      <button type="button" class="small" on.click={@draft = letter_from(example)}>
        {example.title}
      </button>
    }
  </div>
}

view Fields() {
  <div class="fields">
    <label class="long">
      "Name" <input maxlength="30" autocomplete="off" value={edit @draft.name}/>
    </label>
    <label>"Posted on" <input maxlength="6" autocomplete="off" value={edit @draft.day}/></label>
    <label>
      "Month"
      <select value={edit @draft.month}>
        for i, name in time.month_names key i { <option value="{i + 1}">{name}</option> }
      </select>
    </label>
    <label>"Number" <input maxlength="14" autocomplete="off" value={edit @draft.number}/></label>
    <label class="long">
      "Street"
      <input maxlength="30" autocomplete="off" spellcheck="false" value={edit @draft.street}/>
    </label>
    <label>"Zone" <input maxlength="3" autocomplete="off" value={edit @draft.zone}/></label>
  </div>
}
