import autocorrect { Editor }
import ./typing { in_english, play, sample_rules, typed }

test "addresses, paths and numbers end up as they were typed" {
  address = each(
    "www.teh.com",
    "https://x.org/a-teh--b?c=i,j",
    "ann.teh@x.org",
    "teh_file.txt",
    "src/teh",
    "#teh",
    "-i",
    "i.e.",
    "1/2.5",
    "3/1/2",
    "1/2/2027",
  )

  lead = each("", "See ")
  expect typed("{lead}{address} ") == "{lead}{address} "
}

test "a correction that's withdrawn isn't a rejection, and the next Backspace deletes" {
  var editor = Editor(sample_rules())
  expect play(edit editor, "So i.e i.e i.e⌫x i ") == "So i.e i.e i.x I "
  expect editor.exceptions().is_empty()
}

expect typed("teh.Next") == "The.Next"

test "a replacement that's an address gets no capital" {
  address = each("ann@x.org", "x.org")
  var rules = sample_rules()
  rules.add_replacements([("me", address)])
  var editor = Editor(rules)
  expect play(edit editor, "me ") == "{address} "
}

expect in_english("package-lock.json ") == "package-lock.json "
expect in_english("See my-teh-site.com or i-d@x.org ") == "See my-teh-site.com or i-d@x.org "
expect in_english("Ask o'brien@x.org ") == "Ask o'brien@x.org "

test "a face in the table doesn't take a URL's colon" {
  var rules = sample_rules()
  rules.add_replacements([(":/", "😕")])
  var editor = Editor(rules)
  expect play(edit editor, "See http://x.org :/") == "See http://x.org 😕"
}

test "sending a message with the caret in an address leaves the address alone" {
  var editor = Editor(sample_rules())
  _ = play(edit editor, "See teh_file.txt")
  editor.move_caret(7)
  expect editor.finish_word().is_empty()
}
