# autocorrect

A Stet package that applies replacements, capitals, curly quotes and spacing as someone types. One Backspace takes a correction back, and one that the writer keeps rejecting stops being made. It does no input or output: you pass in what the writer does, and get back edits, underlines and learned exceptions.

## Start here
Add it to your project, where DIR is this folder:

    stet add DIR local/autocorrect

```stet
import local/autocorrect { Editor }
import local/autocorrect/english

fn main() {
  var rules = english.rules()  // Or autocorrect.Rules(), which has empty tables.
  rules.add_replacements([("omw", "on my way")])
  rules.add_abbreviations(["Capt."])

  // `field` stands for your text field. The edits include the keystroke itself.
  var editor = Editor(rules), field = ""
  for key in "tell Capt. lee i'm omw ".chars {
    for change in editor.press(key) { change.apply_to(edit field) }
  }

  Console.print(field)  // Tell Capt. lee I’m on my way

  for change in editor.backspace() { change.apply_to(edit field) }
  Console.print(field)  // Tell Capt. lee I’m omw

  for underline in editor.underlines() {
    Console.print("{underline.span.start}..{underline.span.end} was {underline.typed}")
  }
}
```

The demo gives a short tour, or types the lines that you give it, with `<` for Backspace:

    stet build demo/main.stet -o tmp/demo
    tmp/demo
    tmp/demo 'teh "end"' 'my teh <tarik'

## The calls
Keep one `Editor` for each text field. **Positions count UTF-8 bytes.** One that's outside the text or inside a character fails with `BadPosition`, and changes nothing. Make the edits that a call returns in order, and then put your caret at `selection()`.

| When | Call |
|-|-|
| A key is typed, or an input method commits text | `press(key)`, `press_each(keys)` |
| Backspace | `backspace()` |
| A paste or a cut | `paste(text)`, `paste("")` |
| The caret or the selection moves | `move_caret(position)`, `select(anchor, head)` |
| A message is about to be sent, with its last word unfinished | `finish_word()` |
| The writer rejects an underlined correction | `revert(underline.id)` |
| You changed the text yourself, as for Delete, undo or a collaborator | `note_edit(change)` |
| You know where the code is | `protect([Protection { span }])`. With `grows: true`, it also takes in what's typed at its edges |
| You draw the text | `underlines()`, each with its `span`, `kind`, `typed` and `shown` |
| You save, load or show what was learned | `exceptions()`, `add_exception(e)`, `remove_exception(e)` |

## What gets corrected
| Kind | Examples | To turn it off |
|-|-|-|
| Replacements | `teh` → `the`, `Teh` → `The`, `(c)` → `©`. An entry may have several words, and a later one overrides an earlier one | Add no table |
| Capitals | The first word of a sentence or a line, unless it follows an abbreviation (`9a.m. to`) or is inside one (`sq. ft.`, if that's listed) | `rules.capitals = false` |
| Quotes | `"it's"` → `“it’s”`, while `5'10"` stays. With the starter tables, `'90s` → `’90s` | `rules.quotes = false` |
| Spacing | `a , b` and `a,b` → `a, b`, and two spaces between words → one | `rules.spacing = false` |

A command's flag, such as `--all` or `-for-i`, stays as it's typed.

A bare `'99` can't be told from the start of a quotation, so it gets an opening quote: `‘99`.

After three rejections (`rules.patience`), the editor learns an exception: a word to leave alone, an abbreviation, a quote to keep straight, or a habit of spacing. NOTES.md has the finer rules.

In a megabyte of text with 117,000 corrections, a key took about 3 µs at the end and 3 to 4 ms at the start, where every underline has to move. A quote or a replacement also looks back to the last white space, which took about 0.3 ms for each 100 KB without any.

## What's proved
These hold for every call that returns.
- The edits that a call returns, made in order, turn the text that you had into the editor's.
- Underlines are in order, never overlap, have different ids, and each covers exactly its corrected text. One that an edit doesn't touch moves with its text, and keeps its record of what was typed.
- Reverting a correction puts that record in its place, and changes no other text. Making one and reverting it restores the text exactly, if it swallowed no earlier correction.
- Pasted and reverted text is marked as off limits, and those marks and protected spans follow their text through every edit. Each correction is checked against them as it's made, and changes nothing if it covers any.
- A correction that's been rejected `patience` times has an exception, whatever else was rejected in between, and the editor checks each correction against the exceptions before making it. A rejection never teaches an exception that has fewer than `patience` counted against it.

## What's only tested
- That Backspace picks the corrections of the last key, and that what was typed is restored when one correction swallowed another, as `---` does `--`. Random sessions check these and the rules above against a model of the host's screen.
- Which corrections are chosen, including that an abbreviation's periods leave no capital and that a flag stays as it's typed, and which exceptions a rejection counts against.
- That no call panics. Indexes and character boundaries are checked at run time.
