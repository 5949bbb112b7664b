import ./autocorrect { Editor }

fn typed(keys: Str) -> Text {
  var editor = Editor(rules())
  _ = editor.press_each(keys)
  editor.text()
}

test "every entry can be typed" {
  for (keys, shown) in spellings + contractions + symbols {
    expect typed("So {keys} ") == "So {shown.replace("'", "’")} "
  }
}

test "no abbreviation is changed, or causes a capital" {
  for abbreviation in abbreviations {
    expect typed("So {abbreviation} then ") == "So {abbreviation} then "
  }
}
