import autocorrect { Editor, EmptyEntry, Exception, Protection, Rules, Span }
import ./typing { in_english, play, sample_rules, typed }

expect typed("one. two! three? four, five\nsix ") == "One. Two! Three? Four, five\nSix "
expect typed("  (él.) [ǆep] ") == "  (Él.) [ǅep] "
expect typed("teh end. omw. could of ") == "The end. On my way. Could have "
expect typed("iphone. eBay. mp3. 3rd ") == "iPhone. eBay. mp3. 3rd "
expect typed("So... then.. (why?) she asked ") == "So… then.. (why?) she asked "

test "a period after a listed abbreviation doesn't cause a capital" {
  lead = each("See Dr.", "See DR.", "See (e.g.", "See (etc.)", "See Li et al.", "See x-st.")
  gap = each(" ", "  ", "\n", "\r\n", " (")
  expect typed("{lead}{gap}who ").ends_with("who ")
  expect typed("{lead}{gap}teh ").ends_with("the ")
}

expect typed("At last. on the 1st. then etc.\n\nnew etc! go ")
  == "At last. On the 1st. Then etc.\n\nNew etc! Go "

expect typed("hello ⌫⌫, teh. teh ⌫") == "hello, the. teh "

test "a sentence can end in pasted text, but not in protected text" {
  var editor = Editor(sample_rules(), "Call save!")
  is_code = each(true, false)
  if is_code { editor.protect([Protection { span: Span(5, 10) }]) }
  expect play(edit editor, " now ") == if is_code { "Call save! now " } else { "Call save! Now " }
}

test "rejections after one word teach an abbreviation" {
  var editor = Editor(sample_rules())
  _ = play(edit editor, "So approx. five ⌫approx. five ⌫approx. five ⌫")
  expect editor.exceptions() == [Exception.abbreviation("approx.")]
  expect play(edit editor, "approx. teh end. five ").ends_with("approx. the end. Five ")
}

test "a word with an apostrophe is learned whole, as an abbreviation" {
  var editor = Editor(sample_rules())
  _ = play(edit editor, "So gov't. one ⌫gov't. two ⌫gov't. six ⌫")
  expect play(edit editor, "I can't. then ").ends_with(" Then ")
  expect editor.exceptions() == [Exception.abbreviation("gov't.")]
}

test "a blank line starts a sentence after a learned abbreviation" {
  var editor = Editor(sample_rules())
  editor.add_exception(:abbreviation("oz."))
  expect play(edit editor, "Ten oz.\n\nthen ") == "Ten oz.\n\nThen "
}

test "a capital that's rejected after a blank line teaches no abbreviation" {
  var editor = Editor(sample_rules())
  _ = play(edit editor, "So" + " end.\n\nnpm ⌫".repeat(3))
  expect editor.exceptions() == [Exception.word("npm")]
}

test "rejections of one word teach that it has no capital" {
  var editor = Editor(sample_rules())
  _ = play(edit editor, "npm ⌫is. npm ⌫was. npm ⌫does. npm is. so ")
  expect editor.text() == "npm is. npm was. npm does. npm is. So "
  expect editor.exceptions() == [Exception.word("npm")]
}

test "a capital that swallows a correction counts against the word that it was given to" {
  var rules = sample_rules()
  rules.patience = 1
  var editor = Editor(rules)
  _ = play(edit editor, "So\nSo teh ")
  editor.select(3, 6)
  _ = editor.paste("")
  editor.move_caret(6)
  expect play(edit editor, "m ") == "So\nThem  " and play(edit editor, "⌫") == "So\ntehm  "
  expect editor.exceptions() == [Exception.word("them")]
}

test "capitals can be turned off" {
  var rules = sample_rules()
  rules.capitals = false
  var editor = Editor(rules)
  expect play(edit editor, "teh end. so ") == "the end. so "
}

test "an empty abbreviation is refused" {
  var rules = Rules()
  expect rules.add_abbreviations(["Dr", each("", ".")]) fails EmptyEntry { index: 1 }
  expect rules.abbreviations.is_empty()
}

test "a table doesn't rewrite an abbreviation into something that ends a sentence" {
  var rules = Rules()
  rules.add_replacements([("u", "you"), ("s", "is"), ("dept", "department"), ("dr", "Dr")])
  rules.add_abbreviations(["U.S.", "U.S.A.", "dept.", "Dr."])
  var editor = Editor(rules)
  expect play(edit editor, "dept. of U.S. and U.S.A. and dr. who, dept u. so ")
    == "Dept. of U.S. and U.S.A. and Dr. who, department you. So "
}

type Part = i | teh | u | cafe

test "no abbreviation causes a capital, whatever the tables make of its parts" (
  first: Part,
  rest: List<(Part, Bool)>,
) {
  var abbreviation = "{first.name}."
  for (part, is_upper) in rest {
    abbreviation.add("{if is_upper { part.name.upper_ascii() } else { part.name }}.")
  }

  var rules = sample_rules()
  rules.add_replacements([("u", "you")])
  rules.add_abbreviations([abbreviation])
  var editor = Editor(rules)
  expect play(edit editor, "So {abbreviation} next ").ends_with(" next ")
}

test "a word that's learned to have no capital gets none from an entry" {
  var rules = sample_rules()
  rules.add_replacements([("npm isntall", "npm install")])
  var editor = Editor(rules)
  editor.add_exception(:word("npm"))
  expect play(edit editor, "npm isntall ") == "npm install "
}

expect in_english("get'em now ") == "Get’em now "

test "an entry that ends in a word gets the capital that its text would have got if it were typed" {
  (keys, shown) = each(
    ("nmp", "npm"),
    ("npm isntall", "npm install"),
    ("npms", "npm's"),
    ("npmx", "npm-x"),
    ("omw", "on my way"),
    ("'npm", "'npm"),
  )

  leads: List<Str> = ["", "So ", "So. ", "So Dr. ", "So\n", "("]
  lead = each(if keys.starts_with("'") { leads + ["get"] } else { leads })
  var rules = sample_rules()
  var plain = Editor(rules)
  rules.add_replacements([(keys, shown)])
  var editor = Editor(rules)
  if each<Exception?>(none, :word("npm"), :word("on")) is some(exception) {
    plain.add_exception(exception)
    editor.add_exception(exception)
  }

  expect play(edit editor, "{lead}{keys} ") == play(edit plain, "{lead}{shown} ").replace("‘", "’")
}
