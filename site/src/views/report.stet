// The carriers' report, which takes the desk's place when the bag is empty.
import fields
import extra/data_table
import ./command_buttons { CommandButton, UndoButton }
import ./envelope { Envelope }
import ../commands { next_bag }
import ../desk
import ../mail/reports { Outcome, Tally, outcome_of, tally }
import ../mail/shifts { Case }
import ../words/phrases { tray_title }

data Row { position: Int, name: Text, home: Text, tray: Text, result: Text, is_mistake: Bool }
Row is fields.Fields

fn row_for(position: Int, case: Case) -> Row {
  outcome = outcome_of(case)
  Row {
    position,
    name: case.letter.spelled(:name),
    home: match case.letter.home {
      :door(door) => "{door.address()} ({door.route.title})"
      :nowhere => "No such address"
      :unknown => "Not known"
    },
    tray: if case.inquiry.tray() is some(tray) { tray_title(tray) } else { "" },
    result: outcome.title,
    is_mistake: outcome is :astray | :sent_back,
  }
}

fn remark(totals: Tally) -> Str {
  match totals.checked - totals.right {
    0 => "Every carrier is home in time for tea."
    1 => "One letter will be a day late. It happens to the best of clerks."
    2..=3 => "A few letters have a long walk ahead of them."
    else => "The postmaster would like a word."
  }
}

pub view Report(cases: [Case]) {
  live totals = tally(cases)

  <div class="report">
    <section class="summary card">
      <p class="muted">"The carriers are back from bag {desk.bag}"</p>
      <h2>"{@totals.right} of {@totals.checked} went to the right place"</h2>
      <p>{remark(@totals)}</p>
      <dl>
        <div><dt>"Routed without asking"</dt><dd>"{@totals.unasked}"</dd></div>
        <div><dt>"Forwarded"</dt><dd>"{@totals.forwarded}"</dd></div>
        <div><dt>"Answers from you"</dt><dd>"{@totals.replies}"</dd></div>
      </dl>
      <div class="fan" aria-hidden="true">
        for i, case in cases[..min(cases.size, 3)] key i {
          <div><Envelope letter={case.letter}/></div>
        }
      </div>
      <footer>
        <CommandButton command={next_bag} class="primary"/>
        <UndoButton/>
      </footer>
    </section>
    <Results cases={cases}/>
  </div>
}

view Results(cases: [Case]) {
  live rows = List.filled_by(cases.size, i => row_for(i, cases[i]))
  live columns = [
    data_table.column("name", "Letter for"),
    data_table.column("home", "Belonged at"),
    data_table.column("tray", "Went to"),
    data_table.column("result", "Result"),
  ]
  live table = data_table.table(@rows, row => "{row.position}", @columns)

  <div class="card">
    <data_table.Table table={@table} label="Results">
      view cell(row, field) {
        <span class.mistake={row.is_mistake}>"{@table.cell_text(row, field)}"</span>
      }
    </data_table.Table>
    if @table.page_count > 1 { <data_table.Footer table={@table}/> }
  </div>
}
