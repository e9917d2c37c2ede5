// The clerk's desk, with the letter that's on it.
import ./blotter { Blotter }
import ./report { Report }
import ./slip { Slip }
import ./town_map { TownMap }
import ./trays { Trays }
import ../desk
import ../drawing/pins { highlights_for }

pub view Desk() {
  if desk.shift.on_desk() is some(case) {
    <div class="workspace">
      <div class="stack">
        <Blotter case={case} key={desk.shift.position}/>
        <Slip inquiry={case.inquiry}/>
      </div>
      <TownMap highlights={highlights_for(case.inquiry)}/>
    </div>
  } else {
    <Report cases={desk.shift.cases}/>
  }
  <Trays/>
}
