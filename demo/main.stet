// Plays the part of a text field. Each argument is a line to type, where < stands for Backspace,
// and with none it types a few of its own. The editor learns as it goes.

import autocorrect { Editor }
import unicode
import autocorrect/english

const tour: List<Str> = [
  `teh sign said "dont walk"---i didnt , of course.`,
  "see Dr. who at www.teh.com, i.e. online...",
  "we sell teh <tarik, teh <halia and teh <o.",
  "one more teh tarik, please.",
]

fn main() {
  var editor = Editor(english.rules())
  arguments = Env.args().map(argument => argument.utf8_lossy())
  if arguments.is_empty() {
    for keys in tour { type_line(edit editor, keys) }
  } else {
    for keys in arguments { type_line(edit editor, keys) }
  }

  Console.print("learned  {editor.exceptions()}")
}

fn type_line(edit editor: Editor, keys: Str) {
  // The field has its own text, and changes it only by the edits that it's given.
  var field = ""
  for key in keys.chars {
    edits = if key == '<' { editor.backspace() } else { editor.press(key) }
    for change in edits { change.apply_to(edit field) }
  }

  for change in editor.finish_word() { change.apply_to(edit field) }
  Console.print("keys     {keys}")
  Console.print("text     {field}")
  Console.print("         {underlining(editor)}".trim_end())

  editor.select(0, field.size)
  _ = editor.paste("")
}

fn underlining(editor: Editor) -> Text {
  var line = ""
  for underline in editor.underlines() {
    column = unicode.display_width(editor.text()[..underline.span.start])
    line = line.pad_end(column) + "~".repeat(unicode.display_width(underline.shown))
  }

  line
}
