type Step = choose(Bool) | cannot_read | send_back | next | undo | add

test "a shift is the same after it's saved and resumed" (steps: List<Step>) {
  var shift = Save.fresh(1).resume()
  for step in steps {
    match step {
      :choose(is_first) => shift.reply(:choose(if is_first { 0 } else { 1 }))
      :cannot_read => shift.reply(:cannot_read)
      :send_back => shift.reply(:send_back)
      :next => shift.take_next()
      :undo => shift.undo()
      :add =>
        shift.add(Letter { name: "Zoë", number: "?", street: "?ell Street", zone: "", day: "9" })
    }
  }

  expect json.decode<Save>(json.encode(Save.of(1, shift))).resume() == shift
}
