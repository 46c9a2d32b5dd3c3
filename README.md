# soundkeys
This package finds a name for someone who has only heard it. A receptionist who hears "Mary Night" can't know that the guest list says "Knight, Mary Ann".

It rewrites names into phonetic keys, so that names that sound alike share a key. A spelling that could be said in several ways gets several keys, with the likeliest first. You can store those keys yourself, or let the package's index find people by their full names. It comes with rules for English, and you can write your own.

Add it to your project with `stet add PATH/TO/THIS/FOLDER names/soundkeys`. That repeats the proof that nothing in it panics, which can take a minute or two.

## Getting a name's keys
    import names/soundkeys { english }

    fn main() {
      Console.print(english.keys("Smith").ranked.join(" "))    // SMA0 SMAT
      Console.print(english.keys("Schmidt").ranked.join(" "))  // XMAT SMAT

      keys = english.keys("Jones", limit: 2)
      Console.print("{keys.ranked.join(" ")} {keys.is_cut_off}")  // JANS ANS true
    }

Smith and Schmidt share the key SMAT, so each finds the other. Store each name under all of its keys, and look up all the keys of the name that you heard. Keys depend on the rules, so work them out again when those change.

`rules.keys(name, limit = 8)` returns `ranked`, the best keys, and `is_cut_off`, which says whether there were more. A name with no letters or digits has no keys. Capitals, punctuation and spaces are ignored, so "O'Neill Smith" is read as "oneillsmith". Accents are dropped unless the rules name them.

The `english` rules cover English names and common German, Slavic, French, Spanish and Italian spellings. english.rules has them, and says what the keys' letters mean.

## Finding a full name
An `Index` finds someone by any of their names, even if those were heard in another order.

    import names/soundkeys { Index, english }

    fn main() {
      var index = Index.new(english)
      index.file(1, "Knight, Mary Ann")
      index.file(2, "Mary Smith")
      index.file(3, "Tom Clark")

      for found in index.search("Mary Night").ranked {
        figures = found.figures
        Console.print("{found.id} {found.name} ({figures.missed}, {figures.cost}, {figures.spare})")
      }
      // 1 Knight, Mary Ann (0, 1, 1)
      // 2 Mary Smith (1, 0, 1)
    }

Each match has three figures. `missed` counts the heard words that weren't found, `cost` says how far apart the others are, and `spare` counts the filed words that are left over. They're compared in that order, and lower is better.

| Call | What it does |
|-|-|
| `Index.new(rules, key_limit = 8)` | It makes an empty index, in memory. |
| `index.file(id, name)` | It files a name under any Int, in place of any name that the id has. Two ids may have the same name. |
| `index.remove(id)` | It removes an id, and returns whether it was there. |
| `index.search(heard, limit = 10)` | It returns `ranked`, the best matches, and `is_cut_off`, which says whether there were more. A match has its `id`, its `name` exactly as filed, and its `figures`. |

demo/main.stet does that for a guest list. Build it with `stet build demo/main.stet -o tmp/demo`, and try `tmp/demo "Mary Night" Vanderburg`.

### How names are compared
- **Words** are separated by white space, dashes, commas, full stops, slashes and any of `( ) [ ] { } & + ;`, so O'Neill is one word. One that's read as no letters isn't a word. A name with no letters can be filed, but finds nothing and is never found.
- **Titles** are Mr, Mrs, Ms, Miss, Mx, Dr and Prof, under every table. Any word that's read as the same letters is one, such as "DR." or "(Dr)", but not Drew, Moss or Doctor. They're left out of both names, wherever they stand, so they're never missed or spare, and the words on either side are neighbors. "Ms Lee" finds "Miss Lee" with all three figures 0. An "and" that has a title as its neighbor on each side is left out with them, as in "Mr and Mrs Clark". Any other "and" is a word. Outside the index, `rules.keys` reads a title like any other word.
- **A piece** is one, two or three neighboring words, or the whole name. It's read as one name, so "van der Berg" can meet "Vanderburg". It has just the keys within the key limit.
- **A pair** is a heard piece and a filed one. It costs 0 if they're read as the same letters. Otherwise they have to share a key that isn't empty, which costs 1 plus its place in each piece's keys, counted from 0. The cheapest shared key counts.
- **A pairing** is one or more pairs that use no word twice. They come in the same order in both names, except that the heard name may be cut once, between pieces, and its two parts swapped. Its `missed` and `spare` count the words that it leaves out, and its `cost` is the total of its pairs, as an i128.
- **A match** is any name that has a pairing, with the figures of its best one. A tie goes to the lower id, except as the next point says.
- **The same letters** always match, with all three figures 0, even if some of them are a title. So "Drlee" finds "Dr Lee", and a name that's only titles is found by just its own letters. But a name that only gets those figures that way comes after every name whose best pairing has them, and the lower id goes first within each of those groups. So "Mrs Parks" finds "Mrs Parks" and "Ms Parks" before "Mr Sparks".

## Writing your own rules
    import names/soundkeys { Rules }

    const my_rules = """
      # letters | before   | after | sounds
      w         |          |       | W (english), V (german)
      j         |          |       | J (english), Y (german polish)
      c         |          | [eiy] | S
      c         |          |       | K
      ck        |          |       | K
      e         | [^aeiou] | $ s$  | -, E
      """

    fn main() {
      rules = Rules.parse(my_rules)
      Console.print(rules.keys("Jackwace").ranked.join(" "))  // JaKWaS JaKWaSE YaKVaS YaKVaSE
    }

`Rules.parse(text)` reads a table like that one. `Rules.new(rules)` takes the same from a list, such as `[Rule { letters: "w", sounds: [Sound { symbols: "V", languages: ["german"] }] }]`. Either fails with an `InvalidRule`, which has the row and the problem.

- **Letters** are read from left to right. At each position, the rule with the longest letter group whose contexts fit is used, and in a tie, the first. A letter or digit that no rule fits stands for itself, like the a above.
- **Contexts** are patterns with any white space between them, any of which may fit. A pattern has letters, `[aei]` for one of a set of letters, `[^aei]` for any other letter, `^` for the start of the name and `$` for its end. An empty context always fits.
- **Sounds** have commas between them, and `-` is silence. Each character is one sound, so `KS` is two. A run of one sound is merged, even across silent letters. A sound is refused if it has white space or an invisible character, or if it's only another dash, such as an en dash or a minus sign. A list's sounds follow the same rules, and there `""` is silence too.
- **Languages** follow a sound in parentheses, and a sound with none suits them all. In a list, each language is a tag of its own, and one that's blank or has white space is refused. A key needs one language that all of its sounds share, which is why there's no `JaKVaS` above. If your table leaves a name no such language, it has no keys.
- **Rank** follows the order of a rule's sounds. The first costs 0, the second 1, and so on, and the key with the lowest total comes first. A tie goes to the one with the likelier sound at the last place where they differ.
- **Accents** are dropped, and ø, ł, æ and the like become o, l and ae, except in a letter that your table names. If you name ü anywhere, it's a letter of its own everywhere, so give it a rule. [Fine points of Unicode](#fine-points-of-unicode) has the details.

## Limits
- **Every `limit` and `key_limit` has to be at least 1.** A lower one panics in your own code, so check any that comes from outside.
- **A key beyond an index's key limit finds nobody,** and a search's `is_cut_off` doesn't report that.
- **An initial doesn't find the name that it stands for, but may find other initials.** So "J. Smith" puts "A. Smith" ahead of "John Smith", which it only finds by the surname.
- **A doubled consonant can hide a name.** The English rules usually find a name whether or not a consonant is doubled. A spelling such as "Walssh", which doubles part of a letter group, may still be missed. So may one that doubles a letter that a rule looks for beside its group, as "Ssean" and "Castless" do.

### Time and memory
The package doesn't limit the size of what you give it. If names or tables come from strangers, limit the length of a name, its number of words and the size of a table yourself.

**Keys** take about 3 microseconds for a typical name under the English rules. Time and memory grow with the name's length times the limit, and not with the number of pronunciations. A million letters that branch all the way take about 20 seconds and 1.4 GB.

**Large tables** cost more in these ways.
- A table of 300,000 surnames loads in under a second, and then takes 2 ms for each name.
- Many rows for one letter group load slowly. It takes 0.2 seconds for 5,000 of them, and 5 seconds for 20,000.
- An index fills slowly under a large table. Filing 10,000 names takes 0.4 seconds under the English rules, and 12 seconds with 100,000 surname rows added.
- Each of a table's languages is searched by itself, and time grows with the square of the number of sounds or tags in a rule. With 300 sounds, a name of 100 letters takes 15 seconds.

**A search** only looks at the names that match, but at all of them, whatever its limit. Replacing and removing look at no other name. If every word of one name pairs with every word of another, time grows with the cube of their length: 200 words take 0.2 seconds, and 1,000 take 35.

test/large_index.stet measures these costs, with the English rules and the default limits. Its 100,000 generated names have two to four words and share just 43 given names, so each search has thousands of matches. They take about 330 MB.

| Job | Time |
|-|-|
| Filing the 100,000 names | 3.3 s |
| A search for one of them | 14 ms |
| Filing, replacing, finding and removing a name that's unlike them | 0.07 ms in all |
| A search for 40 of their given names at once | 0.25 s |
| Removing them all | 0.5 s |
| A search for 40 given names, among 1,000 such names | 0.3 s |
| A search for Li 39 times, for each filed name that's Lee 40 times | 1.6 ms |

## Some English keys have changed
If you stored keys from an earlier version, work them out again for these names. Spaces and punctuation don't count, so they include "Philipp Hall" and "Sean N.". No other name's keys have changed.

| Name | Before | Now |
|-|-|-|
| One that has "pph", which now sounds as "ph" does | Sappho was SAPFA | SAFA |
| "Seann", but not a longer name such as Seanna | SAN | XAN |

## What's proved
These hold for every table, name and limit. They take Stet's std and unicode packages on trust, and they start from what has been read: a name's letters, words and pieces, and a table's rows, contexts and tags. The next section has that reading, and all else that's only tested.

### Keys
- Two names have the same keys if they differ only in punctuation, symbols, spaces and tatweels, or if their letters, marks and digits are the same after Unicode's case folding.
- A name's letters are split into parts, from start to end. Each part uses the longest rule whose letters and contexts fit there, and the first of several that are as long. A letter that no rule fits stands for itself.
- Each key is made of one sound from each part, those sounds share a language, and a run of one sound is merged.
- No table puts white space or an invisible character in a key. Each character of a key is either visible or one of the name's own letters.
- The keys are distinct, within the limit, and the best that there are, in the order given under Rank.
- A result says that it was cut off exactly when it leaves out one of the name's keys, and then it has as many as the limit allows.
- A name with no letters has no keys, and the English rules give a key to every name that has a letter.

### Tables
- `Rules.new` keeps all of your rules in order, with each rule's sounds in order and a lone hyphen as silence, and `Rules.parse` keeps all that it reads.
- A rule that can be read is only refused if it has no letters, no sounds, a bad sound or a bad tag, or could never be used.

### The index
- A search returns the best matches that there are, in order, within the limit and each id once. Each has its name as filed and the figures of its best pairing, unless it has the same letters. A search says that it was cut off exactly when it leaves a match out, and then it has as many as the limit allows.
- A filed name that has letters is matched by any name with the same ones, with all three figures 0. Only other matches with all three 0 can push it past the limit. Titles count among those letters, so "Mrs Parks" is an exact match for "Mr Sparks".
- Any other two names are compared by just what's left after the step that removes titles, and that step leaves a name with no title alone.
- A name that's exact without titles comes before every name that isn't, so none of those can push it past the limit. That includes any name that has letters left after the step that removes titles, if the heard name is left with the same ones.
- Filing or removing changes the name under that id and no other, and removing says whether there was one. Two indexes with the same rules, key limit and names under each id give the same results.

### Every call
No name or table makes a call panic or run forever, given enough memory.

The claims are in soundkeys.stet, src/index.stet and src/index_claims.stet, on `Rulebook` and `split` in src/rulebook.stet, and on `without_titles` in src/pieces.stet.

## What's only tested

### Reading a name
- Tests check which characters count as letters, marks and digits, that a capital counts whenever its small letter does, and that a name's own letters are all visible. They try every letter, punctuation mark and symbol in Unicode.
- Tests check that marks are dropped, that the closest letter that a table names is chosen, and that the Turkish ı and İ are read as i. Generated letters and tables are compared with a model that tries every choice of accents.
- Tests check that adding a mark that the table doesn't have never changes a name's keys, and that a tatweel inside another character is ignored. Greek's iota subscript does change them, since it's read as the letter ι.

### Reading a table
- Tests check how a table is split into lines, what its rows and contexts say, which tags name the same language, and that bad rules are refused, such as one with a tatweel. Generated tables, as lists and as text, are compared with a model that follows every pronunciation.
- Tests check which characters a sound or a tag may have, alike in a list and a text. They try every space, invisible character, punctuation mark and symbol in Unicode.
- Tests check which marks a set takes for vowel signs, and that a table gives the same keys or is refused alike, composed or decomposed. They try every mark, every character that decomposes, and generated rows.

### The English rules
- Tests check that these rules never give an empty key, join some 70 groups of spellings, find most names whose consonant is doubled, and keep some 40 common names apart.
- Tests check that their keys don't change. tests/stored_keys.tests has a name for every row, and a digest of the table.

### Reading a full name
- Tests check how a full name is split into words and pieces, and which keys each piece gets. Searches after generated filings and removals are compared with a model that tries every pairing.
- The same tests check that the step that removes titles removes every title, each "and" between two, and nothing else. So it's tested, and not proved, that different names never match just because they share a title.

### Defaults and speed
Tests check the default limits, that a long name doesn't have all of its pronunciations tried, that a table of many surnames loads quickly, and the index's speed with 100,000 names and with names of forty words.

## Fine points of Unicode
A mark is a character that's written on a letter, and each is a vowel sign or an accent. **A mark counts as a vowel sign if its Unicode combining class is 0 and it doesn't enclose its letter,** and so do all the vowels of Thai, Lao, Tibetan, Buginese and Tai Viet. Any other mark is an accent, including a virama, a nukta and the vowel points of Hebrew and Arabic.

- **A letter that your table names** also stands for that letter with further marks, so a row for ê serves ế, ễ and ệ too. If you name several such letters, the one that keeps the most marks wins. In a tie, it's the one whose marks come first in Unicode's decomposition of the name's letter, as the dot of ệ comes before its circumflex. The other marks are dropped, except that one that you name by itself is kept after any letter.
- **A letter that's read as two,** such as ß or ẹ́, can't go in a set. Give it a pattern of its own, as in `[hk] ß`.
- **An accent in a set** belongs to the letter or vowel sign before it, so the set is refused unless the two compose into one character, as e and its acute do. Accents that come first in a set are members of their own.
- **A vowel sign in a set** is a member of its own, unless Unicode has one character for it and the letter before it.
- **A table may be typed composed or decomposed.** That never matters in its letters and contexts.
- **The Arabic tatweel** (U+0640) is ignored like punctuation, under every table.

NOTES.md has the rules for rarer cases.
