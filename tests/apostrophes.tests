// An apostrophe in an entry's text stays straight wherever it would if that text were typed out.

import autocorrect { Editor }
import ../english
import ./typing { play }

// What an empty editor shows after these keys, with the starter tables and this entry too.
fn with_entry(entry: Str, text: Str, keys: Str) -> Text {
  var rules = english.rules()
  rules.add_replacements([(entry, text)])
  var editor = Editor(rules)
  play(edit editor, keys)
}

expect with_entry("eml", "it's o'brien@x.org", "so dont mail eml ")
  == "So don’t mail it’s o'brien@x.org "

expect with_entry("wiki", "https://x.org/Moore's_law", "see wiki ")
  == "See https://x.org/Moore's_law "

expect with_entry("wiki", "https://x.org/Moore's_law", "see wiki ⌫") == "See wiki "
expect with_entry("home", `C:\Users\o'brien`, "see home ") == `See C:\Users\o'brien `
expect with_entry("ht", `5'10"`, "so ht ") == `So 5'10" `
