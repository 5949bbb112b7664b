# Reviews

## 2027-01-08, at 9544f25
I called the package from a program of my own, and tried:
- About 200 lines by hand, on the edges of words, numbers, quotes, addresses, abbreviations and two spaces, and 1,225 paragraphs of real prose.
- 600,000 random sessions with odd tables, edits, protected spans, accepting and loading. None panicked, left the host with another text or lost any of its memory.
- 60,000 such sessions with `double_space_period` off, against the package as it was before that setting. The text, underlines and memory ended up the same.
- 40 abbreviations in 12,936 settings, every character in a saved memory, and damaged memories. Nothing went wrong.
- A megabyte of typing (2 s), a megabyte of spaces, long lines, 50,000 entries and 2,000 abbreviations. None took more than 5 s.

### Bugs, worst first
Each starts with an empty editor and the starter English rules. `␣` is a space. None loses text, and each wrong correction is underlined and can be reverted.

1. **Part of a number is replaced, which changes its value.** `a␣1/2,000␣chance␣` gives `A␣½,000␣chance␣`, and `1/4,000␣` gives `¼,000␣`. The number should stay as it's typed: it's one in two thousand, and has no half in it. `1/2.000`, `1/2/2027` and `11/2` do stay.
2. **An apostrophe after a symbol curls as an opening quote.** `We␣use␣C++'s␣templates␣` gives `C++‘s`. It should be `C++’s`, since NOTES.md says that quotes curl the English way, as in `AT&T’s`. The same happens in `C#'s`, in `Acme(tm)'s` and after a protected code span (`` `foo`'s ``). The line then has a quotation open, so `C++'s␣5'␣pole␣` also curls the mark for feet, which should stay straight.
3. **A listed abbreviation causes a capital when it follows an elided word.** With `art.` listed, `voir␣l'art.␣suivant␣` gives `Voir␣l’art.␣Suivant␣`. With `env.` listed, `d'env.␣trois␣` gives `Trois`. Neither should have a capital, by SPEC.md and rule 4, and neither does without the `l'` or `d'`. NOTES.md leaves out "the end of a longer word", but `l'art.` is two words, and is the usual way to write it in French.
4. **Two spaces add a second ending after a footnote's mark.** With `double_space_period` on, `It␣ended.¹␣␣` gives `It␣ended.¹.␣`, `It␣ended.[1]␣␣` gives `It␣ended.[1].␣`, and `Really?[2]␣␣` gives `Really?[2].␣`. The spaces should stay. They do follow a number, but rule 11 and the ticket's "Must hold" say that a sentence that already has its ending never gets a period.
5. **With curling off, the writer's own curly apostrophe is straightened.** With `rules.quotes = false`, as suits a keyboard that curls by itself, `So␣I’m␣here,␣it’s␣ok␣` gives `So␣I'm␣here,␣it’s␣ok␣`. `I’m` was right as it was typed, and should stay, as `it’s` does. The same happens to `I’ll`, and with curling on once the exception for `'` has been learned.

### For the owner to decide
These follow README.md or NOTES.md, or could have been meant, but could hurt a writer.
- **Two spaces in the middle of a text leave stray marks.** Typed after `Go` in `Go, now` they give `Go. , now`, and before `;`, `:` or `…` they do likewise. One space that's added between the typed words of `Hello world.` gives `Hello. world.`.
- **A mark that's typed after the two spaces stays beside their period.** `go␣␣,␣` gives `Go.␣,␣`, and `"go␣␣"` ends in an opening quote.
- **Two spaces after a unit or a street start no sentence.** `took␣5ms␣␣then␣` gives `Took␣5ms.␣then␣`, because `Ms.` is listed, and `main␣st␣␣then␣` is alike. This is the open question in NOTES.md.
- **Two spaces put a period on a URL or an emoticon:** `http://x.org/a.␣` and `Ok!␣:D.␣`.
- **A closing quote after a symbol opens, unless the quotation was curled open on that line.** If `"up` is on one line, `by␣50%"` on the next gives `50%“`. So does closing a pasted `"up␣50%`. `"sad␣:("` and `"("` end in an opening quote even on one line.
- **The starter tables change citations, lists and code.** `501(c)(3)` gives `501©(3)`, `(a)␣(b)␣(c)` ends in `©`, `f(r)` gives `f®` in a sentence, and `(i)` and `a[i]` get an `I`.
- **An extension in capitals doesn't make a file's name.** `readme.MD␣` at the start of a line gives `Readme.MD␣`.
- **A word that's lengthened keeps its correction.** Type `x␣i␣w`, erase two characters and go on with `t␣is␣`, and the text is `X␣It␣is␣`.
