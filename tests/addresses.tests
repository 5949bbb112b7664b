import autocorrect { Editor }
import ./typing { play, sample_rules, typed }

test "addresses, paths and numbers end up as they were typed" {
  address = each(
    "www.teh.com",
    "https://x.org/a-teh--b?c=i,j",
    "ann.teh@x.org",
    "teh_file.txt",
    "src/teh",
    "#teh",
    "-i",
    "i.e.",
    "1/2.5",
    "3/1/2",
    "1/2/2027",
  )

  lead = each("", "See ")
  expect typed("{lead}{address} ") == "{lead}{address} "
}

test "a correction that's withdrawn isn't a rejection, and the next Backspace deletes" {
  var editor = Editor(sample_rules())
  expect play(edit editor, "So i.e i.e i.e⌫x i ") == "So i.e i.e i.x I "
  expect editor.exceptions().is_empty()
}

expect typed("teh.Next") == "The.Next"

test "a replacement that's an address gets no capital" {
  address = each("ann@x.org", "x.org")
  var rules = sample_rules()
  rules.add_replacements([("me", address)])
  var editor = Editor(rules)
  expect play(edit editor, "me ") == "{address} "
}
