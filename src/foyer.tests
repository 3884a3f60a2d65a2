import ./backstage { QuestionBox }

fn Visit.render(edit self, edit session: ui.Session) -> Text {
  session.render((edit provider) => with ui.View = edit provider { show(edit self) }).text()
}

test "keys that are typed before the book is ready are dropped" {
  order = Order { bill: :book(Edition { plates: 4, longest: 20 }), level: 4, max_bytes: 1 << 20 }
  var visit = Visit.waiting(order), session = ui.Session.new((80, 24))
  session.send_keys("ab?x\x1b[C\x1b[B\r")
  expect visit.render(edit session).trim() == "Making the book…"

  make_book(order)
  expect visit.render(edit session).lines()[0]
    == " Book 4, puzzle 4 of 7   load 92.6%  beat 0  ★ 0  ☆ 0"
  expect QuestionBox.take_question() is none
}
