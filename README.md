# soundkeys
Rewrites names into phonetic keys, so that a name can be found by someone who has only heard it. A spelling that could be said in several ways gets several keys, with the likeliest first. An index uses those keys to find people by their full names.

Add it to your project with `stet add PATH/TO/THIS/FOLDER names/soundkeys`, and then:

    import names/soundkeys { english }

    fn main() {
      Console.print(english.keys("Smith").ranked.join(" "))    // SMA0 SMAT
      Console.print(english.keys("Schmidt").ranked.join(" "))  // XMAT SMAT

      keys = english.keys("Jones", limit: 2)
      Console.print("{keys.ranked.join(" ")} {keys.is_cut_off}")  // JANS ANS true
    }

Store each name under all of its keys, and look up all the keys of the name that you heard. Keys depend on the rules, so rebuild your index when those change.

| Call | What it does |
|-|-|
| `english` | The included rules. They cover English names and common German, Slavic, French, Spanish and Italian spellings. english.rules has them, and says what the keys' letters mean. |
| `Rules.parse(text)` | Reads your own table. It fails with an `InvalidRule`, which has the line and the problem. |
| `Rules.new(rules)` | The same, from a list such as `[Rule { letters: "w", sounds: [Sound { symbols: "V", languages: ["german"] }] }]`. |
| `rules.keys(name, limit = 8)` | Returns `ranked`, the best keys, and `is_cut_off`, which says whether there were more. The limit is at least 1. |

Capitals, punctuation, spaces and the Arabic tatweel are ignored, so "O'Neill Smith" is read as "oneillsmith". To find someone by one of their names, use an `Index`. A name with no letters or digits has no keys.

### Doubled consonants
The English rules usually find a name whether or not a consonant is doubled. A spelling such as "Walssh", which doubles part of a letter group, may still be missed. So may one that doubles a letter that a rule looks for beside its group, as "Ssean" and "Castless" do.

**Some English keys have changed,** so work out again any that you stored for these names. Spaces and punctuation don't count, so they include "Philipp Hall" and "Sean N.". No other name's keys have changed.

| Name | Before | Now |
|-|-|-|
| One that has "pph", which now sounds as "ph" does | Sappho was SAPFA | SAFA |
| "Seann", but not a longer name such as Seanna | SAN | XAN |

## Finding full names
    import names/soundkeys { Index, english }

    fn main() {
      var index = Index.new(english)
      index.file(1, "Knight, Mary Ann")
      index.file(2, "Mary Smith")
      index.file(3, "Tom Clark")

      for found in index.search("Mary Night").ranked {
        figures = found.figures
        Console.print("{found.id} {found.name} ({figures.missed}, {figures.cost}, {figures.spare})")
      }
      // 1 Knight, Mary Ann (0, 1, 1)
      // 2 Mary Smith (1, 0, 1)
    }

demo/main.stet does that for a guest list. Build it with `stet build demo/main.stet -o tmp/demo`, and try `tmp/demo "Mary Night" Vanderburg`.

| Call | What it does |
|-|-|
| `Index.new(rules, key_limit = 8)` | Makes an empty index, in memory. |
| `index.file(id, name)` | Files a name under any Int, in place of any name that the id has. Two ids may have the same name. |
| `index.remove(id)` | Removes an id, and returns whether it was there. |
| `index.search(heard, limit = 10)` | Returns `ranked`, the best matches, and `is_cut_off`, which says whether there were more. A match has its `id`, its `name` exactly as filed, and its `figures`. The limit is at least 1. |

- **Words** are separated by white space, dashes, commas, full stops, slashes and any of `( ) [ ] { } & + ;`, so O'Neill is one word. One that's read as no letters isn't a word. A name with no letters can be filed, but finds nothing and is never found.
- **Titles** are Mr, Mrs, Ms, Miss, Mx, Dr and Prof, under every table. Any word that's read as the same letters is one, such as "DR." or "(Dr)", but not Drew, Moss or Doctor. They're left out of both names, wherever they stand, so they're never missed or spare, and the words on either side are neighbors. "Ms Lee" finds "Miss Lee" with all three figures 0. An "and" that has a title as its neighbor on each side is left out with them, as in "Mr and Mrs Clark". Any other "and" is a word. Outside the index, `rules.keys` reads a title like any other word.
- **A piece** is one, two or three neighboring words, or the whole name. It's read as one name, so "van der Berg" can meet "Vanderburg". It has just the keys within the key limit. **A key beyond the key limit finds nobody,** and `is_cut_off` doesn't report that.
- **A pair** is a heard piece and a filed one. It costs 0 if they're read as the same letters. Otherwise they have to share a key that isn't empty, which costs 1 plus its place in each piece's keys, counted from 0. The cheapest shared key counts.
- **A pairing** is one or more pairs that use no word twice. They come in the same order in both names, except that the heard name may be cut once, between pieces, and its two parts swapped.
- **The figures** are `missed`, the heard words that a pairing leaves out; `cost`, the total of its pairs, which is an i128; and `spare`, the filed words that it leaves out. They're compared in that order, and lower is better. Every name with a pairing is a match, with the figures of its best one. A tie goes to the lower id, except as the next point says.
- **The same letters** always match, with all three figures 0, even if some of them are a title. So "Drlee" finds "Dr Lee", and a name that's only titles is found by just its own letters. But a name that only gets those figures that way comes after every name whose best pairing has them, and the lower id goes first within each of those groups. So "Mrs Parks" finds "Mrs Parks" and "Ms Parks" before "Mr Sparks".

test/large_index.stet measures these costs, with the English rules and the default limits. Its 100,000 generated names have two to four words and share just 43 given names, so each search has thousands of matches. They take about 330 MB.

| Job | Time |
|-|-|
| Filing the 100,000 names | 3.3 s |
| A search for one of them | 14 ms |
| Filing, replacing, finding and removing a name that's unlike them | 0.07 ms in all |
| A search for 40 of their given names at once | 0.25 s |
| Removing them all | 0.5 s |
| A search for 40 given names, among 1,000 such names | 0.3 s |
| A search for Li 39 times, for each filed name that's Lee 40 times | 1.6 ms |

A search only looks at the names that match, but at all of them, whatever its limit. Replacing and removing look at no other name. If every word of one name pairs with every word of another, time grows with the cube of their length: 200 words take 0.2 seconds, and 1,000 take 35. So limit the number of words in names from strangers.

## Your own rules
    import names/soundkeys { Rules }

    const my_rules = """
      # letters | before   | after | sounds
      w         |          |       | W (english), V (german)
      j         |          |       | J (english), Y (german polish)
      c         |          | [eiy] | S
      c         |          |       | K
      ck        |          |       | K
      e         | [^aeiou] | $ s$  | -, E
      """

    fn main() {
      rules = Rules.parse(my_rules)
      Console.print(rules.keys("Jackwace").ranked.join(" "))  // JaKWaS JaKWaSE YaKVaS YaKVaSE
    }

- **Letters.** The name is read from left to right. At each position, the rule with the longest letter group whose contexts fit is used, and in a tie, the first. A letter or digit that no rule fits stands for itself, like the a above.
- **Contexts** are patterns with any white space between them, any of which may fit. A pattern has letters, `[aei]` for one of some letters, `[^aei]` for any other letter, `^` for the start of the name and `$` for its end. An empty context always fits. A letter that's read as two, such as ß or ẹ́, can't go in brackets, so give it a pattern of its own, as in `[hk] ß`.
- **Marks in a set.** An accent belongs to the letter or vowel sign before it, so the set is refused unless the two compose into one character, as e and its acute do. Accents that come first in a set are members of their own. So is a vowel sign, unless Unicode has one character for it and the letter before it. **A mark counts as a vowel sign if its Unicode combining class is 0 and it doesn't enclose its letter,** and so do all the vowels of Thai, Lao, Tibetan, Buginese and Tai Viet. Any other mark is an accent, including a virama, a nukta and the vowel points of Hebrew and Arabic. It never matters whether a table's letters and contexts are typed composed or decomposed.
- **Sounds** have commas between them, and `-` is silence. Each character is one sound, so `KS` is two. A run of one sound is merged, even across silent letters. A sound is refused if it has white space or an invisible character, or if it's only another dash, such as an en dash or a minus sign. A list's sounds follow the same rules, and there `""` is silence too.
- **Languages** follow a sound in parentheses. A sound with none suits all. In a list, each language is a tag of its own, and one that's blank or has white space is refused. A key needs one language that all of its sounds share, which is why there's no `JaKVaS` above. If your table leaves a name no such language, it has no keys.
- **Rank.** A rule's first sound costs 0, its second 1, and so on, and the key with the lowest total comes first. A tie goes to the one with the likelier sound at the last place where they differ.
- **Accents** are dropped, and ø, ł, æ and the like become o, l and ae, except in a letter that your table names. If you name ü anywhere, it's a letter of its own everywhere, so give it a rule. It also stands for ü with further accents, so a row for ê serves ế, ễ and ệ too. If you name several such letters, the one that keeps the most accents wins, and in a tie, the one whose accents come first in Unicode's decomposition, as the dot of ệ comes before its circumflex. An accent that you name by itself is kept after any letter.

The English rules take about 3 microseconds for a typical name. Time and memory grow with the name's length times the limit, and not with the number of pronunciations. A million letters that branch all the way take about 20 seconds and 1.4 GB, so limit the length of names from strangers.

Limit their tables too. Each of a table's languages is searched by itself, and time grows with the square of the number of sounds or tags in a rule: with 300 sounds, a name of 100 letters takes 15 seconds. A table of 300,000 surnames loads in under a second, and then takes 2 ms for each name.

## What's proved
These hold for every table, name and limit. The claims are in soundkeys.stet and src/index.stet, on `Rulebook` and `split` in src/rulebook.stet and on `without_titles` in src/pieces.stet. They take Stet's std and unicode packages on trust.

They start from what has been read. Reading itself is only tested: which letters a name has, what a table's rows and contexts say, and which tags name the same language.
- **Capitals and punctuation.** Two names have the same keys if they differ only in punctuation, symbols, spaces and tatweels (U+0640), or if their letters, accents and digits are the same after Unicode's case folding.
- **The right rule.** A name's letters are split into parts, from start to end. Each part uses the longest rule whose letters and contexts fit there, and the first of several that are as long. A letter that no rule fits stands for itself.
- **One language.** Each key is made of one sound from each part, those sounds share a language, and a run of one sound is merged.
- **No stray characters.** No table puts white space or an invisible character in a key: each character of a key is either visible or one of the name's own letters. That those letters are all visible is only tested.
- **The best keys.** The keys are distinct, within the limit, and the best that there are, in the order given under Rank.
- **Cuts.** A result says that it was cut off exactly when it leaves out one of the name's keys, and then it has as many as the limit allows. A name with no letters has no keys.
- **Your table.** `Rules.new` keeps all of your rules in order, with each rule's sounds in order and a lone hyphen as silence, and `Rules.parse` keeps all that it reads. A rule that can be read is only refused if it has no letters, no sounds, a bad sound or a bad tag, or could never be used. That bad rules are refused is only tested.
- **English.** The English rules give a key to every name that has a letter.
- **The best matches.** A search returns the best matches that there are, in order, within the limit and each id once. Each has its name as filed and the figures of its best pairing, unless it has the same letters. It says that it was cut off exactly when it leaves a match out, and then it has as many as the limit allows. Splitting a name into words and pieces, and giving each piece its keys, is only tested.
- **The same letters.** A filed name that has letters is matched by any name with the same ones, with all three figures 0. Only other matches with all three 0 can push it past the limit. Titles count among those letters, so "Mrs Parks" is an exact match for "Mr Sparks".
- **Titles.** Any other two names are compared by just what's left after the step that removes titles, and that step leaves a name with no title alone. That it removes every title, each "and" between two, and nothing else is only tested. So it isn't proved that different names never match just because they share a title.
- **Exact names first.** A name that's exact without titles comes before every name that isn't, so none of those can push it past the limit. That includes any name that has letters left after the step that removes titles, if the heard name is left with the same ones.
- **Only what's filed now.** Filing or removing changes the name under that id and no other, and removing says whether there was one. Two indexes with the same rules, key limit and names under each id give the same results.
- **No panics.** No name or table makes a call panic or run forever, though one can run out of memory. A limit below 1 does panic, in your own code, so check any that comes from outside. `stet add` repeats the proof that nothing panics, which can take a minute or two.

## What's only tested
- Which characters count as letters, accents and digits, and that a capital counts whenever its small letter does. This is tried on every letter, punctuation mark and symbol in Unicode.
- Dropping accents, choosing the closest letter that a table names, and treating the Turkish ı and İ as i. Generated letters and tables are compared with a model that tries every choice of accents.
- That adding an accent that the table doesn't have never changes a name's keys. Greek's iota subscript does change them, since it's read as the letter ι.
- Which marks a set takes for vowel signs, and that a table gives the same keys or is refused alike, composed or decomposed. This is tried on every mark, every character that decomposes, and generated rows.
- That a tatweel inside another character is ignored, and that a rule with a tatweel is refused.
- Which characters a sound or a tag may have, alike in a list and a text. This is tried on every space, invisible character, punctuation mark and symbol in Unicode.
- Splitting a table into lines, reading its rows and contexts, and refusing bad rules. Generated tables, as lists and as text, are compared with a model that follows every pronunciation.
- That the English rules never give an empty key, join some 70 groups of spellings, find most names whose consonant is doubled, and keep some 40 common names apart.
- That the English keys don't change. tests/stored_keys.tests has a name for every row, and a digest of the table.
- Splitting a full name into words, finding and removing its titles, making its pieces, and giving those their keys. Searches after generated filings and removals are compared with a model that tries every pairing.
- The index's default limits, and its speed with 100,000 names and with names of forty words.
- That the default limit is 8, that a long name doesn't have all of its pronunciations tried, and that a large table loads quickly.
