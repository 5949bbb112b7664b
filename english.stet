// A small set of rules for English, to start from or to add to.

pub module

import ./autocorrect { Rules }

// None of these is a word in its own right, which is why "cant" and "wont" aren't here.
pub const spellings: List<(Str, Str)> = [
  ("acheive", "achieve"),
  ("adn", "and"),
  ("alot", "a lot"),
  ("becuase", "because"),
  ("beleive", "believe"),
  ("definately", "definitely"),
  ("freind", "friend"),
  ("hte", "the"),
  ("occured", "occurred"),
  ("recieve", "receive"),
  ("seperate", "separate"),
  ("taht", "that"),
  ("teh", "the"),
  ("thier", "their"),
  ("untill", "until"),
  ("wierd", "weird"),
]

// An entry that stays the same is there for its apostrophe, which would otherwise open a quotation.
pub const contractions: List<(Str, Str)> = [
  ("i", "I"),
  ("i'd", "I'd"),
  ("i'll", "I'll"),
  ("i'm", "I'm"),
  ("i've", "I've"),
  ("didnt", "didn't"),
  ("doesnt", "doesn't"),
  ("dont", "don't"),
  ("isnt", "isn't"),
  ("'em", "'em"),
  ("'til", "'til"),
  ("'tis", "'tis"),
  ("'twas", "'twas"),
  ("'00s", "'00s"),
  ("'10s", "'10s"),
  ("'20s", "'20s"),
  ("'30s", "'30s"),
  ("'40s", "'40s"),
  ("'50s", "'50s"),
  ("'60s", "'60s"),
  ("'70s", "'70s"),
  ("'80s", "'80s"),
  ("'90s", "'90s"),
]

pub const symbols: List<(Str, Str)> = [
  ("(c)", "©"),
  ("(r)", "®"),
  ("(tm)", "™"),
  ("...", "…"),
  ("--", "–"),
  ("---", "—"),
  ("->", "→"),
  ("-->", "→"),
  ("1/2", "½"),
  ("1/4", "¼"),
  ("3/4", "¾"),
]

pub const abbreviations: List<Str> = [
  "a.m.", "approx.", "cf.", "dept.", "Dr.", "e.g.", "et al.", "etc.", "i.e.", "Inc.", "Jr.", "Ltd.",
  "Mr.", "Mrs.", "Ms.", "p.m.", "pp.", "Prof.", "Sr.", "St.", "U.K.", "U.S.", "vol.", "vs.",
]

pub fn rules() -> Rules {
  var english = Rules()
  {
    english.add_replacements(spellings + contractions + symbols)
    english.add_abbreviations(abbreviations)
  } catch _ {
    panic("no entry above is empty")
  }

  english
}
