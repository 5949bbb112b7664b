fn typed_document(text: Str) -> Document {
  var document = Document("")
  document.write_at_caret(text, is_typed: true)
  document
}

fn Document.replace(edit self, start: Size, end: Size, shown: Str) -> Int? {
  require not shown.is_empty()

  @correct(Proposal { span: Span(start, end), kind: :replacement, shown })
}

test "a correction moves with its text, and can still be reverted" {
  var document = typed_document("a teh b")
  expect document.replace(2, 5, "these") == 1
  document.write(Edit { span: Span(7, 7), text: "," }, is_typed: true)
  document.write(Edit { span: Span(0, 2), text: "all " }, is_typed: false)
  expect document.corrections.map(each => each.span) == [Span(4, 9)]
  expect document.revert(1)?.shown == "these"
  expect document.text == "all teh, b" and document.corrections.is_empty()
  expect document.revert(1) is none and document.replace(4, 7, "the") is none
}

test "an edit inside a correction ends it, and settles the rest" {
  var document = typed_document("teh")
  _ = document.replace(0, 3, "the")
  document.write(Edit { span: each(Span(1, 1), Span(0, 1), Span(2, 3)), text: "o" }, is_typed: true)
  expect document.corrections.is_empty() and document.replace(0, document.text.size, "x") is none
}

test "a correction swallows whole ones, and remembers what was typed under them" {
  var document = typed_document("a bb c")
  _ = document.replace(2, 4, "BBB")
  expect document.replace(0, 3, "x") is none
  expect document.replace(0, 7, "x") == 2
  expect document.corrections.map(each => each.typed) == ["a bb c"]
}

test "showing what was typed withdraws a correction without settling it" {
  var document = typed_document("i")
  _ = document.replace(0, 1, "I")
  expect document.replace(0, 1, "i") is none
  expect document.text == "i" and document.corrections.is_empty()
  expect document.replace(0, 1, "I") == 2
}

test "text that wasn't typed can't be corrected" {
  var document = Document("teh ")
  document.write_at_caret("teh", is_typed: false)
  expect document.replace(0, 3, "the") is none and document.replace(4, 7, "the") is none
}

test "withdrawing gives back the keys, unless the span is off limits or cuts a correction" {
  var document = typed_document("i teh")
  _ = document.replace(2, 5, "the")
  _ = document.replace(0, 1, "I")
  document.protect([Protection { span: Span(0, 1) }])
  for span in [Span(0, 1), Span(1, 4)] { document.withdraw(span) }
  expect document.text == "I the"

  document.withdraw(Span(1, 5))
  expect document.text == "I teh" and document.replace(2, 5, "the") == 3
}
