# soundkeys
Rewrites names into phonetic keys, so that a name can be found by someone who has only heard it. A spelling that could be said in several ways gets several keys, with the likeliest first.

Add it to your project with `stet add PATH/TO/THIS/FOLDER names/soundkeys`, and then:

    import names/soundkeys { english }

    fn main() {
      Console.print(english.keys("Smith").ranked.join(" "))    // SMA0 SMAT
      Console.print(english.keys("Schmidt").ranked.join(" "))  // XMAT SMAT

      keys = english.keys("Jones", limit: 2)
      Console.print("{keys.ranked.join(" ")} {keys.is_cut_off}")  // JANS ANS true
    }

Store each name under all of its keys, and look up all the keys of the name that you heard. demo/main.stet does that for a guest list. Build it with `stet build demo/main.stet -o tmp/demo`, and try `tmp/demo Myer Kovalsky`. Keys depend on the rules, so rebuild your index when those change.

| Call | What it does |
|-|-|
| `english` | The included rules. They cover English names and common German, Slavic, French, Spanish and Italian spellings. english.rules has them, and says what the keys' letters mean. |
| `Rules.parse(text)` | Reads your own table. It fails with an `InvalidRule`, which has the line and the problem. |
| `Rules.new(rules)` | The same, from a list such as `[Rule { letters: "w", sounds: [Sound { symbols: "V", languages: ["german"] }] }]`. |
| `rules.keys(name, limit = 8)` | Returns `ranked`, the best keys, and `is_cut_off`, which says whether there were more. The limit is at least 1. |

Capitals, punctuation, spaces and the Arabic tatweel are ignored, so "O'Neill Smith" is read as "oneillsmith". To find someone by one of their names, get keys for each word. A name with no letters or digits has no keys.

## Your own rules
    import names/soundkeys { Rules }

    const my_rules = """
      # letters | before   | after | sounds
      w         |          |       | W (english), V (german)
      j         |          |       | J (english), Y (german polish)
      c         |          | [eiy] | S
      c         |          |       | K
      ck        |          |       | K
      e         | [^aeiou] | $ s$  | -, E
      """

    fn main() {
      rules = Rules.parse(my_rules)
      Console.print(rules.keys("Jackwace").ranked.join(" "))  // JaKWaS JaKWaSE YaKVaS YaKVaSE
    }

- **Letters.** The name is read from left to right. At each position, the rule with the longest letter group whose contexts fit is used, and in a tie, the first. A letter or digit that no rule fits stands for itself, like the a above.
- **Contexts** are patterns with any white space between them, any of which may fit. A pattern has letters, `[aei]` for one of some letters, `[^aei]` for any other letter, `^` for the start of the name and `$` for its end. An empty context always fits. A letter that's read as two, such as ß or ẹ́, can't go in brackets, so give it a pattern of its own, as in `[hk] ß`.
- **Sounds** have commas between them, and `-` is silence. Each character is one sound, so `KS` is two. A run of one sound is merged, even across silent letters.
- **Languages** follow a sound in parentheses. A sound with none suits all. A key needs one language that all of its sounds share, which is why there's no `JaKVaS` above. If your table leaves a name no such language, it has no keys.
- **Rank.** A rule's first sound costs 0, its second 1, and so on, and the key with the lowest total comes first. A tie goes to the one with the likelier sound at the last place where they differ.
- **Accents** are dropped, and ø, ł, æ and the like become o, l and ae, except in a letter that your table names. If you name ü anywhere, it's a letter of its own everywhere, so give it a rule. It also stands for ü with further accents, so a row for ê serves ế, ễ and ệ too. If you name several such letters, the one that keeps the most accents wins, and in a tie, the one whose accents come first in Unicode's decomposition, as the dot of ệ comes before its circumflex. An accent that you name by itself is kept after any letter.

The English rules take about 3 microseconds for a typical name. Time and memory grow with the name's length times the limit, and not with the number of pronunciations. A million letters that branch all the way take about 20 seconds and 1.4 GB, so limit the length of names from strangers.

Limit their tables too. Each of a table's languages is searched by itself, and time grows with the square of the number of sounds or tags in a rule: with 300 sounds, a name of 100 letters takes 15 seconds. A table of 300,000 surnames loads in under a second, and then takes 2 ms for each name.

## What's proved
These hold for every table, name and limit. The claims are in soundkeys.stet, and on `split` in src/rulebook.stet. They take Stet's std and unicode packages on trust.
- **Capitals and punctuation.** Two names have the same keys if they differ only in punctuation, symbols, spaces and tatweels (U+0640), or if their letters, accents and digits are the same after Unicode's case folding. Which letters a name is read as is only tested.
- **The right rule.** Those letters are split from start to end. Each part uses the longest rule whose letters and contexts fit there, and the first of several that are as long. A letter that no rule fits stands for itself. Reading a context's patterns from their text is only tested.
- **One language.** Each key is made of one sound from each part, those sounds share a language, and a run of one sound is merged. Which tags name the same language is only tested.
- **The best keys.** The keys are distinct, within the limit, and the best that there are, in the order given under Rank.
- **Cuts.** A result says that it was cut off exactly when the name has a key that it leaves out, and then it's full. A name that's read as no letters has no keys.
- **Your table.** `Rules.new` and `Rules.parse` keep all of its rules in order, with each rule's sounds in order. A row that they can read is only refused if it has no letters, no sounds or a blank tag, or could never be used. Which rows can be read, what they're read as, and that bad ones are refused, is only tested.
- **English.** The English rules give a key to every name that's read as at least one letter.
- **No panics.** None of the calls panics or runs forever, though one can run out of memory. `stet add` checks that nothing panics, which can take a minute or two.

## What's only tested
- Which characters count as letters, accents and digits, and that a capital counts whenever its small letter does. This is tried on every letter, punctuation mark and symbol in Unicode.
- Dropping accents, choosing the closest letter that a table names, and treating the Turkish ı and İ as i. Generated letters and tables are compared with a model that tries every choice of accents.
- That adding an accent that the table doesn't have never changes a name's keys. Greek's iota subscript does change them, since it's read as the letter ι.
- That a tatweel inside another character is ignored, and that a rule with a tatweel is refused.
- Splitting a table into lines, reading its rows and contexts, and refusing bad rules. Generated tables, as lists and as text, are compared with a model that follows every pronunciation.
- That the English rules never give an empty key, join some 70 groups of spellings, find a name whose consonant is doubled, and keep some 40 common names apart.
- That the English keys don't change. tests/stored_keys.tests has a name for every row, and a digest of the table.
- That the default limit is 8, that a long name doesn't have all of its pronunciations tried, and that a large table loads quickly.
