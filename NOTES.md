# Notes

## Rules that must always hold
1. Backspace right after a correction gives me back exactly what I typed.
2. What I took back is never corrected again.
3. What I pasted, and what's in a protected span, is never corrected.
4. A period of a listed abbreviation, inner or last, never leaves me with a capital that I didn't type, whatever the tables do to it. The limit is an abbreviation that's completed by a paste, or by an edit in its middle, which keeps the corrections that it had, and a correction that I've accepted, which stays. README.md gives the limits after an apostrophe, and on spacing. An abbreviation that an accepted correction replaced still causes no capital.
5. An underline stays on its correction however I edit around it, and reverting it changes nothing else.
6. A correction that I keep rejecting stops being made, even if I reject it just once in each text, unless accepting cancels those rejections.
7. The edits that my editor is handed always leave it with the same text as the package has.
8. Saving and loading loses nothing. With the same rules, a loaded editor corrects and learns in a new text exactly as the one that saved would have, whatever characters are in my words.
9. Accepting never changes my text, and never teaches an exception.
10. Unless the developer turns on `double_space_period`, two spaces add no period, and nothing else is corrected or learned differently for that setting.
11. Two spaces never add a period at the start of a line, or to a sentence that already ends in a period, a question mark or an exclamation mark. The limit is a footnote's mark or an emoticon after that ending, which is taken for a number or a word (`It ended.[1]`, `Ok! :D`).
12. Typing, pasting or erasing over selected text never deletes what someone else put beside it.
13. An address in an entry's text reaches my text with the apostrophes that the table has, even inside a quotation of the entry's own. An address here is one for e-mail, or a URL or a path in which typed quotes stay straight.

## Other rules
**Words and entries**
- Any key but a letter, a digit, an accent, an apostrophe or one of ``@ / \ _ = # $ % & + ^ | ` `` finishes a word. Moving the caret or pasting doesn't, and nor does `finish_word` in the middle of a word or an address.
- The starting text and the host's own edits count as pasted. A word with any pasted, restored, accepted or protected character is left alone.
- The longest entry wins, and it's matched against the keys, so `---` is found after `--` has become a dash. One that starts with a letter gets a sentence's capital, however it ends (`thx!`).
- An entry in lower case also matches with capitals, and passes them on. One with capitals only matches exactly. A table with an empty text on either side is refused whole.
- Where case is ignored, in entries, abbreviations and exceptions, `Σ`, `σ` and `ς` are one letter. An exception is kept and listed with `σ`.
- No entry is replaced in what looks like an address or a path, or straight after hyphens that start a word and are still hyphens (`-Teh`). A dash ends an address.
- Nor is one replaced where a comma joins its first or last digit to another digit (`1/2,000`, `1,3/4`), or if it starts with an opening bracket, of any script, straight after a digit (`501(c)`). The digit beside it is judged as it's shown, so `½` isn't one.

**Withdrawing**
- A correction goes back to what was typed when a later key shows that it was part of something longer. That counts neither as a rejection nor as accepting it. These keys withdraw:
  - A letter or a digit that's typed "right after" an entry whose keys end in a symbol, if the entry's text would run into it (`w/o`).
  - The digit or the comma, on either side, that makes an entry part of a number.
  - The key after a period or a colon that was inside an address or an abbreviation (`www.e`, `U.S`), for the correction before that mark. An entry whose keys and text both end in a symbol stays (`etc.com`, with `etc.` → `et cetera.`).
  - An `@`, a slash or the key after an address's period, for the earlier words that are joined to it by hyphens, periods or colons (`my-teh-site.com`). An `@` straightens their apostrophes too (`o'brien@`). A number's point (`pre-2.0`) makes no address.
  - The letter that makes a flag, for its dash.
  - The last period of an abbreviation of several parts (`sq. ft.`, `w/o.`), for the capitals that its inner periods caused and any replacement that changed its letters. A part whose entry has had an exception since goes back to its keys, if that's the only way to lose its capital.
  - The key that finishes an entry that has an exception, for the shorter entries inside it (`w/` in `w/o`) and an opening quote (`'90s`).

**Flags**
- A flag is one or two hyphens, at the start of the text or after white space, followed directly by a lower-case letter, and it runs to the next white space. Nothing in it is replaced, no space is added to it, and its quotes stay straight unless they close a quotation that's open on that line.
- When a quote stays straight directly after an `=` in a flag, it opens a value, and the next quote of the same kind on that line closes it. That one stays straight too, no entry takes it, and it opens no value itself (`--key="YQ=="`). A pasted straight quote counts as either. An apostrophe that a table adds (`dont`), and a quote that's typed or pasted curly, don't.

**Abbreviations**
- An abbreviation, listed or learned, counts both as it's shown and as it was typed. So where an entry's keys end in one, no ending of the entry's text starts a sentence (`etc.` → `et cetera.`). After an abbreviation, only a blank line does.
- One counts straight after a digit (`9a.m.`), unless it's an ordinal's ending there (`21st.`) or starts with a digit itself. The end of a longer word (`first.`) is no abbreviation.
- A later part that's typed again inside one gets no capital, and nor does a word that carries on from a part that an entry replaced (`sq. feet’s`).
- A table may change an abbreviation's case (`prof. Dr.`), but not its letters, and gives no capital to a lone letter among several parts (`i. e.`). An entry that ends in a symbol is the exception: it's replaced even there, and only the last period of a longer abbreviation withdraws it.
- Two exceptions that differ only in the kind of space between their parts match the same texts, but are listed and removed separately.

**Capitals, quotes and spacing**
- No capital follows an ellipsis (`…` or `...`), a `?` or `!` inside quotes or brackets, or a protected period. The limit is a spaced ellipsis (`. . .`), which does cause one.
- Words such as `eBay` and `mp3` get no capital.
- Quotes curl the English way, within the limits in README.md, and `""` is an empty quotation. After a digit they stay straight, unless a quotation is open on that line. So they do in a URL, and in a path that has a backslash, starts with `/` or `~/`, or has a period before a slash. In `AT&T's` and `he/she's` they curl.
- In an entry's text, an apostrophe curls if it's inside a word, or is the only one and starts the text. But it stays straight in a link, and wherever it would if that text were typed out on an empty line (`o'brien@x.org`, `5'10"`, `--for=o'brien`). The tables apply on that line, and the writer's exceptions don't.
- An entry that starts with an apostrophe and stays the same (`'em`, `'90s`) only curls that apostrophe, and keeps the case that was typed. No entry starts at an apostrophe between digits (`1'30s`).
- Spaces are removed before `, . ; ! ?` once a space follows the mark. Two spaces after a sentence, and runs of three or more, are kept.

**Two spaces, with `double_space_period` on**
- Both have to be ordinary spaces. The first may have been typed at any time, but has to be the writer's own and uncorrected. A third space is just a space.
- The word or number that they follow is judged as it's shown, so `½` is a number and `©` is no word. It may be pasted, protected, a flag or an address. Any of `) ] } » ” ’ " '` may come between.
- In the middle of a text they add no period if the next thing on the line, past any spaces and those closing marks, is a `.`, `?` or `!`. Before other words they split the sentence.
- The period comes before any entry that ends in those spaces, and no entry matches it.
- If it completes an abbreviation, the later parts lose their added capitals. Only the text as it's shown counts here, so with `yd.` → `yard`, `yd.␣␣so` gives `yard. So`.

**Taking back and editing**
- The Backspace that takes a correction back keeps the key that caused it. It takes back all that the key corrected, as with the word and the quote in `teh"`. Later they're reverted one at a time.
- In one call of `press_each`, what the writer sees as one character (CR LF, `👍🏽`) is one key. Each call of `press` is a key of its own.
- "Right after" ends with any other key, a paste, a revert, a real move of the caret, a host's edit between the correction and the caret, or accepting a correction that Backspace would take back. Otherwise Backspace deletes one visible character.
- An occurrence that was taken back ends when the last of its characters is deleted. The same word typed afresh is a new one.
- Editing inside a correction by hand removes its underline, and what's left of it isn't corrected again. That counts neither as a rejection nor as accepting it.
- If a span is protected after a correction was made in it, the correction stays, and the writer can still take it back.
- Text that replaces a selection joins a protected span only if the whole selection was inside it. A span ends when its text is replaced together with text outside it, even if it grows.
- If a host's edit leaves nothing of the selected text, there's a caret after the edit's text. So there is if it replaces text on both sides of a caret, but a caret stays in front of text that's inserted at it.

**Learning and accepting**
- Rejections count in all, not just in a row. The counts are listed in the order of each exception's oldest rejection that still counts.
- A word's exception ignores case, and stops both its replacement and its capital. That includes the capital of an entry's text that starts with the word. README.md gives the limit for a word with a hyphen.
- A rejected capital counts against its word, and against the whole word before the period (`gov't.`, `l'art.`) as an abbreviation, unless a blank line came between. The first to reach the limit is learned (the abbreviation, on a tie), and those rejections then stop counting against the other.
- Where that word starts with a number (`10oz.`, `3.5oz.`), the abbreviation is what follows the number, if a listed one would count there. A bare number and an ordinal (`21st.`) count whole. The number takes in its points (`.5oz.`, `10.oz.`), and apostrophes between its digits (`5'10in.`).
- A second Backspace no longer undoes the first one's rejection once "right after" has ended, or after loading, accepting a correction, or adding or removing an exception. Saving doesn't end that chance, and nor does a load that's refused or a call that finds nothing to accept. A revert is never undone in this way.
- Accepting cancels no rejection once any exception would prevent the correction, and stores nothing up against later ones. A rejection that's cancelled for one exception goes on counting towards its other one, even if the first is learned or removed later.
- Until an accepted correction is edited by hand, its keys still say whether it was an abbreviation, or the quote of a flag's value.
- Accepting or reverting an id that's gone does nothing.
- Under a lower patience, loaded rejections count as if they were made again in order.
