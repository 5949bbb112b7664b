# Notes

## Open questions about the spec
- **Does the Backspace that takes a correction back also delete the key that caused it?** It doesn't here: `teh␣` becomes `the␣`, and Backspace gives `teh␣`, which is "exactly what was typed".
- **How often is "keeps rejecting"?** Three times in all, not necessarily in a row. The developer can choose another number.
- **When does an occurrence stop being "that occurrence"?** When the last of its characters is deleted. The same word typed afresh is a new one.
- **What if a span is protected after a correction was made in it?** The correction stays, and the writer can still take it back.

## Rules that must always hold
1. Backspace right after a correction gives me back exactly what I typed.
2. What I took back is never corrected again.
3. What I pasted, and what's in a protected span, is never corrected.
4. A period after a listed abbreviation never gives me a capital.
5. An underline stays on its correction however I edit around it, and reverting it changes nothing else.
6. A correction that I keep rejecting stops being made.
7. The edits that my editor is handed always leave it with the same text as the package has.
