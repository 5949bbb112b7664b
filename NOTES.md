# Notes

## Open questions about the spec
- Should a link's apostrophe stay straight inside a single quotation of an entry's own, as in the text `'see x.org/Moore's_law'`? Typed out, it would curl, so the rule for entries would curl it too. Rule 13 outranks that, so it stays straight.

## Rules that must always hold
1. Backspace right after a correction gives me back exactly what I typed.
2. What I took back is never corrected again.
3. What I pasted, and what's in a protected span, is never corrected.
4. A period of a listed abbreviation, inner or last, never leaves me with a capital that I didn't type, whatever the tables do to it. The limit is an abbreviation that's completed by a paste, or by an edit in its middle, which keeps the corrections that it had, and a correction that I've accepted, which stays. README.md gives the limits after an apostrophe, and on spacing. An abbreviation that an accepted correction replaced still causes no capital.
5. An underline stays on its correction however I edit around it, and reverting it changes nothing else.
6. A correction that I keep rejecting stops being made, even if I reject it just once in each text, unless accepting cancels those rejections.
7. The edits that my editor is handed always leave it with the same text as the package has.
8. Saving and loading loses nothing. With the same rules, a loaded editor corrects and learns in a new text exactly as the one that saved would have, whatever characters are in my words.
9. Accepting never changes my text, and never teaches an exception.
10. Unless the developer turns on `double_space_period`, two spaces add no period, and nothing else is corrected or learned differently for that setting.
11. Two spaces never add a period at the start of a line, or to a sentence that already ends in a period, a question mark or an exclamation mark.
12. Typing, pasting or erasing over selected text never deletes what someone else put beside it.
13. An address in an entry's text reaches my text with the apostrophes that the table has. An address here is one for e-mail, or a URL or a path in which typed quotes stay straight.

## Other rules
**Words and tables**
- Any key but a letter, a digit, an accent, an apostrophe or one of ``@ / \ _ = # $ % & + ^ | ` `` finishes a word. Moving the caret or pasting doesn't.
- An entry that ends in a symbol is replaced as soon as it's complete. If it starts with a letter, it gets a sentence's capital as any other entry does (`thx!`). The longest entry wins, and it's matched against the keys, so `---` is found after `--` has become a dash.
- If such an entry's text ends in a letter or a digit, and the very next key is a letter or a digit, the replacement is withdrawn (`w/o`), and that isn't a rejection. A longer entry is still found when it's finished. The key has to come "right after", as a Backspace does, so a letter that's added later leaves the replacement.
- An entry isn't replaced where a comma joins its first or last digit to another digit (`1/2,000`, `1,3/4`). Typing that digit or that comma later, on either side, withdraws it, and that isn't a rejection. A number that's completed by a paste, a deletion or a host's edit keeps the corrections that it had.
- An entry that starts with an opening bracket, of any script, isn't replaced straight after a digit. For both rules, the digit beside the entry is judged as it's shown, so `½` isn't one.
- An entry in lower case also matches with capitals, and passes them on. One with capitals only matches exactly. A table with an empty text on either side is refused whole.
- Entries in lower case that differ only in `σ` and `ς` are the same entry, so the later one wins. An exception is kept and listed with `σ`, and can be added or removed with either.
- Nothing is replaced in what looks like an address or a path, or straight after hyphens that start a word and are still hyphens (`-Teh`). If the key after a period or a colon shows that it was inside an address or an abbreviation (`www.e`, `U.S`), the correction before it is withdrawn, and that isn't a rejection.
- An `@`, a slash or such a period also withdraws the corrections of earlier words that are joined to it by hyphens, periods or colons (`my-teh-site.com`), and an `@` straightens their apostrophes (`o'brien@`). A number's point (`pre-2.0`) doesn't. A dash ends the name, and `--` in front of an address is a dash (`so--e.g.`).
- An address that's completed by a paste, or by an edit in its middle, keeps the corrections that it had. So does one that starts with an entry whose keys and text both end in a symbol (`etc.com`, with `etc.` → `et cetera.`).
- `finish_word` does nothing while the caret is in the middle of a word or an address.
- A flag is one or two hyphens, at the start of the text or after white space, followed directly by a lower-case letter, and it runs to the next white space. Typing that letter withdraws the dash, and that isn't a rejection. Nothing in a flag is replaced, no space is added to it, and its quotes stay straight unless they close a quotation that's open on that line.
- When a quote stays straight directly after an `=` in a flag, it opens a value, and the next quote of the same kind on that line stays straight too. No entry takes or curls that one. It opens no value itself (`--key="YQ=="`), and later quotes curl as usual. A pasted straight quote counts as either. An apostrophe that a table adds (`dont`), and a quote that's typed or pasted curly, don't.
- The space after a flag isn't part of it, so it's removed before a mark as anywhere else (`-a , b`).
- If a corrected part of an abbreviation has had an exception since, it goes back to what was typed in order to lose its capital.
- A table may change an abbreviation's case (`prof. Dr.`), but not its letters, and gives no capital to a lone letter among several parts (`i. e.`). An entry that ends in a symbol is the exception: it's replaced even there, and only the last period of a longer abbreviation withdraws it.

**Capitals, quotes and spacing**
- No capital follows an ellipsis, a `?` or `!` inside quotes or brackets, or a protected period. After an abbreviation, only a blank line starts a sentence.
- An abbreviation counts both as it's shown and as it was typed. So where an entry's keys end in a listed or learned one, the period that ends its text is that abbreviation's (`etc.` → `et cetera.`), and no other ending starts a sentence either.
- A listed or learned abbreviation counts straight after a digit (`9a.m.`), unless it's an ordinal's ending there (`21st.`) or starts with a digit itself. The end of a longer word (`first.`) is no abbreviation.
- One of two or more letters also counts straight after a word's apostrophe, curly or straight (`l'art.`), and one of a single letter doesn't (`it's.`). A rejection there still counts against the whole word.
- Until an abbreviation of several parts (`sq. ft.`, `w/o.`) is whole, its parts are corrected as words and sentences. Typing its last period withdraws the capitals that its inner periods caused, and any replacement that changed its letters, and that isn't a rejection. Its parts have to be spaced as they're listed, except that an ordinary space and a no-break one (U+00A0 or U+202F) all match each other. An exception is still kept, listed and removed with the spaces that it was given. A later part that's typed again inside it gets no capital, and nor does a word that carries on from one that an entry replaced (`sq. feet’s`).
- Words such as `eBay` and `mp3` get no capital.
- Quotes curl the English way, and `""` is an empty quotation. After a digit they stay straight, unless a quotation is open on that line. So they do in a URL, and in a path that has a backslash, starts with `/` or `~/`, or has a period before a slash. In `AT&T's` and `he/she's` they curl.
- Straight after `+`, `#`, `%`, `©`, `®`, `™` or a backtick, protected or not, a single quote that's curled is `’`, and opens nothing. It may close a quotation, as after a word.
- In an entry's text, an apostrophe curls if it's inside a word, or is the only one and starts the text. But it stays straight wherever it would if that text were typed out on an empty line (`o'brien@x.org`, `5'10"`, `--for=o'brien`). The tables apply on that line, and the writer's exceptions don't. In a URL or a path it stays straight even inside a quotation of the entry's own, where a typed one would curl.
- An entry that starts with an apostrophe and stays the same (`'em`, `'90s`) only curls that apostrophe, and keeps the case that was typed. No entry starts at an apostrophe between digits (`1'30s`).
- Spaces are removed before `, . ; ! ?` once a space follows the mark. Two spaces after a sentence, and runs of three or more, are kept.

**Two spaces, with `double_space_period` on**
- An ordinary space that's typed directly after one other becomes, with it, a period and a space, if they follow a word or a number. Closing brackets and quotes, curly or straight, may come between. A third space is just a space.
- What they follow is judged as it's shown, so `½` is a number and `©` is no word. It may be pasted, protected, a flag or an address. The first space may have been typed at any time, but has to be the writer's own and uncorrected.
- In the middle of a text they add no period if the next thing on the line, past any spaces, closing brackets and quotes, is a `.`, `?` or `!`. Before other words they split the sentence.
- It's one spacing correction, which shares its exception with the mend of two spaces between words. It comes before any entry that ends in those spaces, and no entry matches its period.
- The next word starts a sentence, unless the period makes a listed or learned abbreviation of the text as it's shown (`etc␣␣so` gives `etc. so`). Then its later parts lose their added capitals too. One that a table has replaced doesn't count here (`yd.␣␣so` gives `yard. So`, with `yd.` → `yard`).

**Taking back**
- The Backspace that takes a correction back keeps the key that caused it: `teh␣` becomes `the␣`, and Backspace gives `teh␣`.
- An occurrence that was taken back ends when the last of its characters is deleted. The same word typed afresh is a new one.
- If a span is protected after a correction was made in it, the correction stays, and the writer can still take it back.
- One Backspace takes back all that the last key corrected, as with the word and the quote in `teh"`. Later they're reverted one at a time.
- In one call of `press_each`, what the writer sees as one character (CR LF, `👍🏽`) is one key. Each call of `press` is a key of its own.
- "Right after" ends with any other key, a paste, a revert, a real move of the caret, a host's edit between the correction and the caret, or accepting a correction that Backspace would take back. Otherwise Backspace deletes one visible character.
- Editing inside a correction by hand removes its underline, and what's left of it isn't corrected again. That isn't counted as a rejection.
- Text that replaces a selection joins a protected span only if the whole selection was inside it. A span ends when its text is replaced together with text outside it, even if it grows.
- A host's edit joins the selection only if it's inserted strictly inside it, or replaces text that's wholly inside it. Otherwise just what's left of the selected text stays selected. If none is left, there's a caret after the edit's text.
- The starting text and the host's own edits count as pasted. A word with any pasted, restored, accepted or protected character is left alone.

**Learning**
- "Keeps rejecting" is three times in all, not necessarily in a row. The developer can choose another number.
- When one Backspace takes back a quote together with a word's replacement or capital (`teh"`), only the word's correction counts as a rejection. A quote that's taken back alone, by Backspace or `revert`, counts.
- A word's exception ignores case, and stops both its replacement and its capital. That includes the capital of an entry's text that starts with the word.
- Finishing an entry that has an exception withdraws the shorter entries inside it (`w/` in `w/o`), and an opening quote (`'90s`).
- A rejected capital counts against its word, and against the whole word before the period (`gov't.`) as an abbreviation, unless a blank line came between. The first to reach the limit is learned (the abbreviation, on a tie), and those rejections then stop counting against the other.
- Where that word starts with a number (`10oz.`, `3.5oz.`), the abbreviation is what follows the number, if a listed one would count there. A bare number and an ordinal (`21st.`) count whole. The number takes in its points (`.5oz.`, `10.oz.`), and apostrophes between its digits (`5'10in.`).
- If the Backspace that took corrections back is followed straight away by another, the writer was erasing. The memory goes back to what it was before the first, so an exception that it taught goes too. A revert is never undone in this way.
- Whatever ends "right after" ends that chance too, and so does loading, accepting a correction, or adding or removing an exception. Saving doesn't, and nor does a load that's refused or a call that finds nothing to accept.

**Accepting**
- The host accepts one correction by its id, or all that lie wholly inside a span. An id that's gone does nothing.
- An accepted correction loses its underline, and is never taken back or withdrawn. Its text is left alone as pasted text is. Until it's edited by hand, its keys still say whether it was an abbreviation, or the quote of a flag's value.
- For each exception that reverting it would have counted towards, accepting cancels the oldest rejection that still counts towards that exception. So it cancels none once any exception would prevent the correction. Nothing is stored up against later rejections, and no learned exception is removed.
- A rejection that's cancelled for one exception goes on counting towards its other one, even if the first is learned or removed later.
- A correction that's withdrawn, or edited by hand, counts neither way.

**Saving and loading**
- A saved memory is one text, with the exceptions in order and the rejections that still count. It holds nothing else of the writer's text.
- Loading replaces the editor's own memory. It changes no text or underline, and Backspace still takes back what it would have.
- Under a lower patience, the loaded rejections count as if they were made again in order. Under a higher one, the exceptions stay.
- A text that isn't a saved memory, or is cut short, is refused and changes nothing.
- The counts are listed in the order of each exception's oldest rejection that still counts.
