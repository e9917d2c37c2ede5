// The envelope on the desk, with the machine's reading and whatever has been stamped on it.
import ./envelope { Envelope }
import ../mail/shifts { Case }
import ../rules/scans { Scan }
import ../town/town
import ../words/phrases { month_name }

pub view Blotter(case: Case) {
  inquiry = case.inquiry
  asked = if inquiry.stage is :asking(question) { some(question.field) } else { none }

  <figure class="blotter">
    <div class="letter">
      <Envelope letter={case.letter} ringed={asked}/>
      match inquiry.tray() {
        some(:route(route)) => <p class="rubber-stamp tray-{route.name}">
          <small>"Route"</small>{route.title}
        </p>
        some(:returns) => <p class="rubber-stamp tray-returns">
          <small>"Return to"</small>"Sender"
        </p>
        none => {}
      }
      if inquiry.delivery()?.order is some(order) {
        <p class="forwarding-label"><small>"Forward to "</small>{order.to.address()}</p>
      }
    </div>
    <figcaption>
      <span>"The machine read"</span><samp>{tape(case.letter.scan_as_written())}</samp>
    </figcaption>
  </figure>
}

fn tape(scan: Scan) -> Text {
  month = month_name(town.date(scan.month.month, 1)).first_bytes(3)
  parts = [
    scan.name,
    "{scan.number} {scan.street}",
    "{town.name} {scan.zone}",
    "{scan.day} {month}",
  ]
  parts.filter(part => not part.is_blank()).map(part => part.trim()).join(" · ")
}
