import autocorrect { Editor, Exception, Protection, Span }
import ./typing { in_english, play, sample_rules, typed }

expect typed("one. two! three? four, five\nsix ") == "One. Two! Three? Four, five\nSix "
expect typed("  (él.) [ǆep] ") == "  (Él.) [ǅep] "
expect typed("teh end. omw. could of ") == "The end. On my way. Could have "
expect typed("iphone. eBay. mp3. 3rd ") == "iPhone. eBay. mp3. 3rd "
expect typed("So... then.. (why?) she asked ") == "So… then.. (why?) she asked "

expect typed("hello ⌫⌫, teh. teh ⌫") == "hello, the. teh "

test "a sentence can end in pasted text, but not in protected text" {
  var editor = Editor(sample_rules(), "Call save!")
  is_code = each(true, false)
  if is_code { editor.protect([Protection { span: Span(5, 10) }]) }
  expect play(edit editor, " now ") == if is_code { "Call save! now " } else { "Call save! Now " }
}

test "capitals can be turned off" {
  var rules = sample_rules()
  rules.capitals = false
  var editor = Editor(rules)
  expect play(edit editor, "teh end. so ") == "the end. so "
}

test "a word that's learned to have no capital gets none from an entry" {
  var rules = sample_rules()
  rules.add_replacements([("npm isntall", "npm install")])
  var editor = Editor(rules)
  editor.add_exception(:word("npm"))
  expect play(edit editor, "npm isntall ") == "npm install "
}

expect in_english("get'em now ") == "Get’em now "

test "an entry that ends in a word gets the capital that its text would have got if it were typed" {
  (keys, shown) = each(
    ("nmp", "npm"),
    ("npm isntall", "npm install"),
    ("npms", "npm's"),
    ("npmx", "npm-x"),
    ("omw", "on my way"),
    ("'npm", "'npm"),
  )

  leads: List<Str> = ["", "So ", "So. ", "So Dr. ", "So\n", "("]
  lead = each(if keys.starts_with("'") { leads + ["get"] } else { leads })
  var rules = sample_rules()
  var plain = Editor(rules)
  rules.add_replacements([(keys, shown)])
  var editor = Editor(rules)
  if each<Exception?>(none, :word("npm"), :word("on")) is some(exception) {
    plain.add_exception(exception)
    editor.add_exception(exception)
  }

  expect play(edit editor, "{lead}{keys} ") == play(edit plain, "{lead}{shown} ").replace("‘", "’")
}
