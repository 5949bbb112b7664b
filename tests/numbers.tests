// No entry replaces part of a number or a citation.

import ./typing { english_editor, has_counts, in_english, play }

test "a fraction stays where a comma joins it to a digit, and that's no rejection" {
  var editor = english_editor()
  expect play(edit editor, "a 1/2,000 chance, not 1/2, or 1,3/4 ")
    == "A 1/2,000 chance, not ½, or 1,3/4 "

  expect has_counts(editor, [])
}

expect in_english("a 501(c)(3) under 12(c) by Acme(tm) (c) 2027 ")
  == "A 501(c)(3) under 12(c) by Acme™ © 2027 "

// These are the limits.
expect in_english("So 365(tm) f(c) ") == "So 365(tm) f© "
