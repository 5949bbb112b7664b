# Reviews

## 2027-01-08, at 9544f25
I called the package from a program of my own, and tried:
- About 200 lines by hand, on the edges of words, numbers, quotes, addresses, abbreviations and two spaces, and 1,225 paragraphs of real prose.
- 600,000 random sessions with odd tables, edits, protected spans, accepting and loading. None panicked, left the host with another text or lost any of its memory.
- 60,000 such sessions with `double_space_period` off, against the package as it was before that setting. The text, underlines and memory ended up the same.
- 40 abbreviations in 12,936 settings, every character in a saved memory, and damaged memories. Nothing went wrong.
- A megabyte of typing (2 s), a megabyte of spaces, long lines, 50,000 entries and 2,000 abbreviations. None took more than 5 s.

### Bugs, worst first
Each starts with an empty editor and the starter English rules. `␣` is a space. None loses text, and each wrong correction is underlined and can be reverted.

1. **Part of a number is replaced, which changes its value.** `a␣1/2,000␣chance␣` gives `A␣½,000␣chance␣`, and `1/4,000␣` gives `¼,000␣`. The number should stay as it's typed: it's one in two thousand, and has no half in it. `1/2.000`, `1/2/2027` and `11/2` do stay.
2. **An apostrophe after a symbol curls as an opening quote.** `We␣use␣C++'s␣templates␣` gives `C++‘s`. It should be `C++’s`, since NOTES.md says that quotes curl the English way, as in `AT&T’s`. The same happens in `C#'s`, in `Acme(tm)'s` and after a protected code span (`` `foo`'s ``). The line then has a quotation open, so `C++'s␣5'␣pole␣` also curls the mark for feet, which should stay straight.
3. **A listed abbreviation causes a capital when it follows an elided word.** With `art.` listed, `voir␣l'art.␣suivant␣` gives `Voir␣l’art.␣Suivant␣`. With `env.` listed, `d'env.␣trois␣` gives `Trois`. Neither should have a capital, by SPEC.md and rule 4, and neither does without the `l'` or `d'`. NOTES.md leaves out "the end of a longer word", but `l'art.` is two words, and is the usual way to write it in French.
4. **Two spaces add a second ending after a footnote's mark.** With `double_space_period` on, `It␣ended.¹␣␣` gives `It␣ended.¹.␣`, `It␣ended.[1]␣␣` gives `It␣ended.[1].␣`, and `Really?[2]␣␣` gives `Really?[2].␣`. The spaces should stay. They do follow a number, but rule 11 and the ticket's "Must hold" say that a sentence that already has its ending never gets a period.
5. **With curling off, the writer's own curly apostrophe is straightened.** With `rules.quotes = false`, as suits a keyboard that curls by itself, `So␣I’m␣here,␣it’s␣ok␣` gives `So␣I'm␣here,␣it’s␣ok␣`. `I’m` was right as it was typed, and should stay, as `it’s` does. The same happens to `I’ll`, and with curling on once the exception for `'` has been learned.

### For the owner to decide
These follow README.md or NOTES.md, or could have been meant, but could hurt a writer.
- **Two spaces in the middle of a text leave stray marks.** Typed after `Go` in `Go, now` they give `Go. , now`, and before `;`, `:` or `…` they do likewise. One space that's added between the typed words of `Hello world.` gives `Hello. world.`.
- **A mark that's typed after the two spaces stays beside their period.** `go␣␣,␣` gives `Go.␣,␣`, and `"go␣␣"` ends in an opening quote.
- **Two spaces after a unit or a street start no sentence.** `took␣5ms␣␣then␣` gives `Took␣5ms.␣then␣`, because `Ms.` is listed, and `main␣st␣␣then␣` is alike. This is the open question in NOTES.md.
- **Two spaces put a period on a URL or an emoticon:** `http://x.org/a.␣` and `Ok!␣:D.␣`.
- **A closing quote after a symbol opens, unless the quotation was curled open on that line.** If `"up` is on one line, `by␣50%"` on the next gives `50%“`. So does closing a pasted `"up␣50%`. `"sad␣:("` and `"("` end in an opening quote even on one line.
- **The starter tables change citations, lists and code.** `501(c)(3)` gives `501©(3)`, `(a)␣(b)␣(c)` ends in `©`, `f(r)` gives `f®` in a sentence, and `(i)` and `a[i]` get an `I`.
- **An extension in capitals doesn't make a file's name.** `readme.MD␣` at the start of a line gives `Readme.MD␣`.
- **A word that's lengthened keeps its correction.** Type `x␣i␣w`, erase two characters and go on with `t␣is␣`, and the text is `X␣It␣is␣`.

## 2027-01-08, at 86a174a
A second review of the same code, which looked where the first didn't. I added the package to a project of my own with `stet add`, and tried:
- README.md's three samples and the demo, and about 160 lines by hand: selections, a collaborator's edits, typing into existing text, entries whose text is an address or has quotes, exceptions that are added by hand, and other scripts.
- 200,000 random texts, each typed in several ways that should agree: after a blank line, in front of another line, by `press_each`, with `finish_word`, and with Backspaces while a collaborator edits elsewhere. They all did. Reverting everything in a random order gave back the keys and the caret. A correction that was reverted once in each of three texts, with the memory carried over, always stopped at the third.
- Accepting and reverting a megabyte's corrections one at a time, 13,000 protected spans, and a megabyte of Chinese and one of flag emoji.

### Bugs, worst first
Each uses the starter English rules, and an empty editor unless it says otherwise. `␣` is a space.

1. **A collaborator's text that's inserted just before the selection joins it, and the next key deletes it.** Start with `"one\ntwo\n"`, `select(4, 7)`, report `Edit { span: Span(4, 4), text: "A new line.\n" }` by `note_edit`, and press `2`. The text should be `"one\nA new line.\n2\n"`, since the writer selected only `two`. But `selection()` becomes 4..19, and the text is `"one\n2\n"`, with no underline to revert. Backspace deletes it too. Text that's inserted just after the selection does stay out of it. A host escapes this only by calling `select` again after each `note_edit`, which README.md doesn't ask for.
2. **An address in an entry's text gets a curly apostrophe, which breaks it.** With the entry `eml` → `o'brien@x.org`, `mail␣eml␣` gives `Mail␣o’brien@x.org␣`. It should be the address that the table has. The same happens to `https://x.org/Moore's_law`, `C:\Users\o'brien` and `5'10"` as an entry's text. NOTES.md keeps quotes straight in all four, and they do stay when they're typed out. Taking the correction back only gives `eml`.
3. **A spaced ellipsis causes a capital, and loses its first space.** `I␣waited␣.␣.␣.␣and␣left␣` gives `I␣waited.␣.␣.␣And␣left␣`. It should stay as it's typed, since NOTES.md says that no capital follows an ellipsis, and this is a standard way to write one. As it's shown, the sentence ends at `waited`. With spacing off, the capital is still added.
4. **Inches that are typed as two apostrophes open a quotation.** `He␣is␣5'10''␣or␣6'␣tall␣` gives `He␣is␣5'10'‘␣or␣6’␣tall␣`, and `A␣12''␣pan␣` gives `12'‘`. All those marks should stay straight, as in `5'10"`: they follow a number, and no quotation is open. `A␣½"␣pipe` gives `½“` too, where the writer types the `½`. These are close to the first review's second bug, so try them with its fix.
5. **A quotation that starts straight after a comma or an ellipsis opens with a closing quote.** `I␣use␣"a","b"␣` gives `“a”,”b”`, `He␣said,"hi"␣` gives `said,”hi”`, and `Well..."hi"␣` gives `Well…”hi”`. Each should open with `“`, since nothing is open and a word follows.

### For the owner to decide
- **Going through `underlines()` in order is slow in a long text.** For the 117,000 corrections of a megabyte, `revert` on each took 109 s, against 2.4 s from last to first. `accept` on each took 68 s, against 0.07 s for `accept_within`. README.md gives the cost of one key at the start, but doesn't say which way to loop.
- **An exception for a word with a hyphen does nothing.** After `add_exception(:word("k-means"))`, `k-means␣` still gives `K-means␣`, and the exception is listed as if it worked.
- **The exception for a space before a comma doesn't always keep that space.** With `:spacing(" ,")`, `So␣a␣,b␣` gives `So␣a,␣b␣`.
- **Some files' names are still corrected.** At the start of a line, `report(1).pdf` and `my-file_v2` get a capital. Anywhere, `teh(1).txt` gives `the(1).txt`, and `a,b.csv` gets a space.
- **A correction that a slip withdrew doesn't come back.** Type `x␣teh.t`, erase the `t` and type a space, and the text is `X␣teh.␣`. A sentence's first capital is lost in the same way.
- **README.md's `w/` → `with` runs into a symbol:** `with@bob`, `with$5` and `with”b”`.
- **More text that the starter rules change:** `a␣<->␣b` gives `<→`, `<!--␣x␣-->` gives `<!–␣x␣→`, and `Hawai‘i` gives `Hawai‘I`. At the start of a sentence, `π` and `µs` become `Π` and `Μs`. In `他说"你好"`, both quotes close.
- **Two spaces add no period after `50%`,** or after the closing marks of `„ok“`, `‹ok›`, `「ok」` and `（ok）`.
