# autocorrect

This Stet package adds autocorrect to a text field. As someone types, it replaces slips, gives sentences their capitals, curls quotes and mends spaces. One Backspace takes a correction back, and a correction that the writer keeps rejecting stops being made. Pasted text is left alone, and so is any span that you protect, such as code.

The package does no input or output. You tell it what the writer does, and it gives you edits to make, spans to underline and the exceptions that it has learned.

## Start here
Add it to your project, where DIR is this folder:

    stet add DIR local/autocorrect

Put this in src/main.stet, and run it with `stet run src/main.stet`:

```stet
import local/autocorrect { Editor }
import local/autocorrect/english

fn main() {
  var rules = english.rules()  // Or autocorrect.Rules(), which has empty tables.
  rules.add_replacements([("omw", "on my way")])
  rules.add_abbreviations(["Capt."])

  // `field` stands for your text field. The edits include the keystroke itself.
  var editor = Editor(rules), field = ""
  for key in "tell Capt. lee i'm omw ".chars {
    for change in editor.press(key) { change.apply_to(edit field) }
  }

  Console.print(field)

  // Backspace takes the last correction back.
  for change in editor.backspace() { change.apply_to(edit field) }
  Console.print(field)

  for underline in editor.underlines() {
    Console.print("{underline.span.start}..{underline.span.end} was {underline.typed}")
  }
}
```

It prints:

    Tell Capt. lee I’m on my way
    Tell Capt. lee I’m omw
    0..4 was tell
    15..20 was i'm

To try the package without writing any code, build the demo in this folder. It gives a short tour, or types the lines that you give it, with `<` for Backspace:

    stet build demo/main.stet -o tmp/demo
    tmp/demo
    tmp/demo 'teh "end"' 'my teh <tarik'

## The calls
Keep one `Editor` for each text field. **Positions count UTF-8 bytes.** One that's outside the text or inside a character fails with `BadPosition`, and changes nothing. Make the edits that a call returns in order, and then put your caret at `selection()`.

| When | Call |
|-|-|
| A key is typed | `press(key)` |
| An input method commits text, or a key is several `Char`s, as `"\r\n"` and many emoji are | `press_each(keys)` |
| Backspace | `backspace()` |
| A paste or a cut | `paste(text)`, `paste("")` |
| The caret or the selection moves | `move_caret(position)`, `select(anchor, head)` |
| A message is about to be sent, with its last word unfinished | `finish_word()` |
| The writer rejects an underlined correction | `revert(underline.id)` |
| You changed the text yourself, as for Delete, undo or a collaborator | `note_edit(change)`. Its text joins the selection only if it's inserted strictly inside it, or replaces text that's wholly inside it |
| You know where the code is | `protect([Protection { span }])`. With `grows: true`, it also takes in what's typed at its edges |
| You draw the text | `underlines()`, each with its `span`, `kind`, `typed` and `shown` |
| The writer keeps one correction, or all that lie wholly inside a span | `accept(underline.id)`, `accept_within(span)` |
| You save or load what was learned | `memory()`, which is one text, and `load_memory(text)`. That fails with `BadMemory`, and changes nothing, unless it's given a whole saved memory |
| You show or change what was learned | `exceptions()`, `rejection_counts()`, `add_exception(e)`, `remove_exception(e)` |

## What gets corrected
| Kind | What happens | To turn it off |
|-|-|-|
| Replacements | The entries of your tables are replaced, so `teh` becomes `the` and `(c)` becomes `©`. An entry may have several words, and a later one overrides an earlier one. One that ends in a symbol is replaced at once | Add no table |
| Capitals | The first word of a sentence or a line gets a capital, unless it follows an abbreviation (`9a.m. to`) or is inside one (`sq. ft.`, if that's listed) | `rules.capitals = false` |
| Quotes | `"it's"` becomes `“it’s”`, while `5'10"` stays. With the starter tables, `'90s` becomes `’90s` | `rules.quotes = false` |
| Spacing | `a , b` and `a,b` become `a, b`, and two spaces between words become one | `rules.spacing = false` |

A command's flag (`--all`), an address or a path (`mary-ann@x.org`), a number (`1/2,000`) and a citation (`501(c)`) end up as they were typed. NOTES.md has the finer rules.

## Two spaces for a period
On a phone, people expect two taps of the space bar to end a sentence. That's off unless you turn it on, and it doesn't depend on `rules.spacing`.

```stet
import local/autocorrect { Editor }
import local/autocorrect/english

fn main() {
  var rules = english.rules()
  rules.double_space_period = true

  var editor = Editor(rules)
  _ = editor.press_each("we left  (at 12)  it rained!  ")
  Console.print(editor.text())  // We left. (At 12). It rained!
}
```

The spaces have to follow a word or a number. The period and its space are one spacing correction, which can be taken back or accepted like any other. Its exception is `:spacing("  ")`, which also keeps two spaces between words. Where the period makes a listed or learned abbreviation, it causes no capital, just as if it had been typed: `dr` and two spaces give `dr. `, and the next word stays as it is.

## What it learns
A writer rejects a correction by pressing Backspace right after it, or by reverting its underline. After three rejections, or as many as `rules.patience` says, the editor learns an exception. That's a word to leave alone, an abbreviation, a quote to keep straight or a habit of spacing.

Two Backspaces in a row are erasing, so the second undoes what the first counted or taught.

## One memory for several fields
Keep one saved memory for the writer, and store it wherever you keep their settings. Loading replaces an editor's memory and doesn't merge, so the fields take turns: load when one gets the focus, and save when it loses it. Do the same around a revert or an accept in a field that doesn't have the focus.

```stet
import local/autocorrect { Editor, Span }
import local/autocorrect/english

fn main() {
  var subject = Editor(english.rules()), body = Editor(english.rules())
  var memory = subject.memory()  // Or the text that you stored last time.

  // The subject has the focus, and the writer takes a correction back.
  subject.load_memory(memory)
  _ = subject.press_each("my teh ")
  _ = subject.backspace()
  memory = subject.memory()

  // The focus moves to the body, where they do it again.
  body.load_memory(memory)
  _ = body.press_each("more teh ")
  _ = body.backspace()
  _ = body.press_each("adn cake")
  _ = body.finish_word()
  memory = body.memory()

  // The message is sent, so they've kept whatever is still underlined.
  keep_all(edit subject, edit memory)
  keep_all(edit body, edit memory)
  Console.print(memory)  // {"exceptions":[],"rejections":[[{"word":"teh"}],[{"word":"teh"}]]}
}

fn keep_all(edit editor: Editor, edit memory: Text) {
  editor.load_memory(memory)
  editor.accept_within(Span(0, editor.text().size))
  memory = editor.memory()
}
```

**Accept when the writer is done with the text,** as when they send or publish it, or dismiss an underline. Each accepted correction cancels the oldest rejection of its exceptions, so a few stray rejections don't add up over months. Don't accept as they type, or just because the focus moves: an accepted correction can't be taken back, and isn't withdrawn when `the.` turns out to be the start of `teh.com`. Don't load between keys either, since a load between two Backspaces makes the first count as a rejection.

A memory holds the exceptions and the rejections that still count, and so it holds those words of the writer's, but nothing else of their text.

## Limits
**Capitals and abbreviations**
- A spaced ellipsis causes a capital, and loses its first space, so `waited . . . and` becomes `waited. . . And`.
- An abbreviation's parts have to be spaced as they're listed, except that an ordinary space and a no-break one (U+00A0 or U+202F) all match each other.
- An elided word looks like a contraction. So an abbreviation of two or more letters counts straight after an apostrophe, curly or straight, and one of a single letter doesn't. With `art.` listed, no capital follows `l'art.`, but with `ll.` listed, none follows `we'll.` either. With `s.` and `p.` listed, one follows `it's.`, and `l'p.` too.
- Case is ignored letter by letter, and by no language's own rules, so `ß` doesn't match `SS`.

**Quotes**
- Some quotes face the wrong way. `5'10''` becomes `5'10'‘`, `"a","b"` becomes `“a”,”b”`, and a bare `'99` becomes `‘99`.
- A single quote straight after `+`, `#`, `%`, `©`, `®`, `™` or a backtick, protected or not, curls as an apostrophe. That suits `C++’s`, but `'a'+'b'` becomes `‘a’+’b’`.
- With curling off, an entry straightens a typed `I’m`.

**Commands, addresses, numbers and code**

It's up to you to `protect` what can't be told from prose.
- The starter rules change `(a) (b) (c)` to `(a) (b) ©`, `a[i]` to `a[I]`, and a sentence's first `π` to `Π`.
- Only a digit marks a citation, so `365(tm)` stays, and `f(c)` becomes `f©`.
- The words of a flag's value after its first space are corrected, so `--msg="a teh"` becomes `--msg="a the"`. So is all of a value that has no `=`, as in `-m “a b”`. In single quotes, an apostrophe ends the value, as it does for a shell.
- `ls -a . ` and `git add . then` look like slips, so they lose the space before the period.
- `--` in front of an address is a dash, which suits `so--e.g.` but breaks a bare `xn--bcher.com`.
- A path has to look like one, whether it's typed or in an entry's text. `./docs/o'brien` keeps its apostrophe, but `docs/o'brien` is taken for prose.
- An abbreviation or an address that's completed by a paste, or by an edit in its middle, keeps the corrections that it already had. So does a number that's completed by a paste, a deletion or a host's edit, and so does any of them whose corrections were accepted.

**Two spaces**
- They add a period after a footnote's mark (`ended.[1]`), a URL or an emoticon (`:D`), and none after `50%`.

**Learning**
- An exception that's added for a hyphenated word, such as `k-means`, doesn't stop its capital.
- Someone who rejects a word and then deletes the space can't be told from someone who's erasing, so that rejection doesn't count.

**Speed**
- In a megabyte of text with 117,000 corrections, a key took about 3 µs at the end, and 3 to 4 ms at the start, where every underline has to move.
- To revert many underlines, go from last to first. To accept many, use `accept_within`. In that megabyte, going through them from first to last took over a minute.
- A quote, a replacement or a key in an address looks back to the last white space, and a quote may look back to the start of its line. That took about 0.4 ms for each 100 KB.
- An entry whose text has an apostrophe takes about as long as typing that text would.
- Rejections count until they're explained or cancelled, and a memory with many is slower. With 1,000 of them, loading took 10 ms and accepting that whole megabyte 0.6 s. With 5,000, those took 160 ms and 2.7 s, and a rejection under 1 ms.

## What's proved
These hold for every call that returns, with any tables and any text. The numbers are those of the rules in NOTES.md. The claims are in autocorrect.stet and proved.stet.

| Rule | What's proved | What's only tested |
|-|-|-|
| 1. Backspace | Right after `press` or `finish_word` has made corrections, Backspace takes back all of them and no others. That leaves the text that you had, with the key in it. If the key replaced or withdrew an earlier correction, as `---` does `--`, what was typed is back there too | What an ordinary Backspace deletes |
| 2. Taken back | No correction changes the characters that Backspace or `revert` has put back, however you edit around them | That the rest of their word is left alone |
| 3. Pasted and protected | No correction changes the starting text, a paste, a host's edit or protected text. Text stays protected until the next `protect`. A key that `press` types inside a protected span, or at the edge of one that grows, is protected too | That a span covers no more than it should, that an empty one keeps its place, and that one marked `grows` keeps growing |
| 5. Underlines | They're in order, never overlap and have different ids, and each covers exactly its corrected text. One that no edit touches moves with its text, and remembers what was typed. `revert` puts that back, and changes no other text | |
| 6. Counting | Backspace and `revert` count one rejection for each correction that they take back. A quote isn't counted if one Backspace takes it back together with a word's replacement or capital. A second Backspace right after puts the memory back as it was. Nothing else changes the memory, apart from accepting, loading, and adding or removing an exception | That each correction has the right `kind`, which tells a quote from a word |
| 6. Learning | A correction isn't made if an exception applies to it, or if it has `patience` rejections that still count. Erasing, accepting, `remove_exception` and loading can clear those. Backspace and `revert` learn no exception from fewer than `patience` rejections | That each correction is matched with the right exceptions, and at least one. For example, that rejecting `teh` counts towards the word `teh`, and that this exception applies to the next `teh` |
| 7. Edits | The edits that a call returns, made in order, turn the text that you had into the editor's. That each edit lies inside that text, and cuts no character, is checked on every call | Where the caret ends up |
| 8. Saving and loading | If a saved memory is read back, it has every exception that it had. With the same patience or a higher one, it has just the same exceptions and rejections, in the same order. Loading changes no text or underline, nor what Backspace would take back. A load that's refused changes nothing | That `memory` and `load_memory` use the proved writer and reader correctly, and that the loaded editor then corrects alike. That a saved memory is never refused, and that other texts are. What a lower patience learns |
| 9. Accepting | It changes no text, selection or exception. Only the corrections that you name lose their underlines, and no correction changes their text again. Each cancels one rejection, if there is one, of every exception that rejecting it would have counted towards, and of no other | That it's the oldest rejection that goes |
| 12. Selection | After `note_edit`, what's left of the selected text is selected, and nothing else is, apart from the text of an edit that was made inside it. Typing or pasting next changes none of what the edit put outside it | That Backspace deletes just the selection, and where a bare caret goes |

Several of these rules share three more gaps, which are only tested:
- What ends "right after", for both the first Backspace and the second.
- That `press_each` acts as `press` does for Backspace, and for keys that are typed in a protected span.
- That `exceptions()` and `rejection_counts()` report the memory correctly.

## What's only tested
- **Which corrections are chosen is only tested,** and so is that any is made at all. That includes rule 4, that an abbreviation's periods leave no capital, even under an accepted correction, and rule 13, that an entry's address keeps its apostrophes. It also includes how case is ignored, that a flag, an address, a number or a citation stays as it's typed, and that the quotes of a flag's value stay straight.
- **When two spaces become a period is only tested.** That includes rules 10 and 11, that there's none with the setting off, at the start of a line, or after a sentence's own ending. Once it's made, the table above covers it as it does any correction.
- **That no call panics is only tested.** Indexes and character boundaries are checked at run time. So is that a correction replaces some text and shows some, and that the ones Backspace is to take back still stand.

Random sessions (tests/model.tests) mix keys, caret moves, pastes, reverts, the host's edits, exceptions, accepting, saving and loading, and protected spans that overlap and grow. Half of them have `double_space_period` on. They judge rules 1 to 12, and the rules for two spaces, numbers, flags and entries that end in a symbol, against models of the host's screen and of the memory (tests/model/). Random texts compare an entry's apostrophes with those of its text typed out (tests/apostrophes.tests).

## Changing the package
autocorrect.stet has the public calls. To follow a key, start at src/keystrokes.stet, and then read src/proposals.stet, which says which rule wins and names the module of each. To check a change, run `stet prove --thorough` and then `stet test --thorough --scripts`.
