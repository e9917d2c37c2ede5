// The clerk's desk, with the letter that's on it.
import ./blotter { Blotter }
import ./slip { Slip }
import ../desk

pub view Desk() {
  if desk.shift.on_desk() is some(case) {
    <div class="workspace">
      <div class="stack">
        <Blotter case={case} key={desk.shift.position}/>
        <Slip inquiry={case.inquiry}/>
      </div>
    </div>
  } else {
    <h2>"The bag is empty"</h2>
  }
}
