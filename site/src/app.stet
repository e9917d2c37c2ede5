import ./mail/first_bag
import ./views/envelope { Envelope, InkFilters }

view Page() {
  <main class="flow">
    <h1>"Where Does This Letter Go"</h1>
    <InkFilters/>
    <div class="columns">
      for i, letter in first_bag.contents key i { <Envelope letter={letter} ringed={:street}/> }
    </div>
  </main>
}
