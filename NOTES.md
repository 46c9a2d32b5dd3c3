# Notes

## Open questions about the spec
None.

## Rules that must always hold

### Keys
1. Capitals, punctuation and the tatweel never change a name's keys.
2. Adding an accent or a vowel sign to a letter never changes a name's keys, unless my table has that mark, alone or on some letter. Greek's iota subscript is a letter and not an accent, since the capital of ᾳ is ΑΙ, and rule 1 comes first.
3. At each position, the longest rule whose context fits is the one that's used.
4. No key mixes sounds from incompatible languages.
5. I get the best keys that there are, each once and no more than I asked for, and I'm told exactly when the limit cut some off.
6. No key has the same sound twice in a row, white space or an invisible character, however its table was given.
7. With the English rules, every name that has a letter in it gets a key.

### Tables
8. My table's rules are all kept, in the order that I gave them.
9. A table gives the same keys, or is refused alike, whether its letters and contexts are typed composed or decomposed.

### The index
10. I get the best matches that there are, each id once and with its name exactly as I filed it, and I'm told exactly when the limit cut some off.
11. A search depends only on what's filed now, never on the order of filing, or on names that were removed or replaced.
12. Under any rules, a filed name that has letters is matched by those same letters with all three figures 0, whatever the capitals, spaces and punctuation of either. Titles count among those letters, but a name that only a title's letters make exact never comes before one that's exact without them.
13. Different names never match just because they share a title.

### Every call
14. No name or table makes a call panic or hang.

## Other rules

### What counts as a letter
- Symbols, invisible characters, and apostrophes that Unicode counts as letters, such as the ʻokina and the saltillo, are ignored like punctuation. So is a tatweel that only shows once a character is decomposed.
- Characters that make a sound longer, such as katakana's ー and N'Ko's stretching mark, are letters.
- An accent that stands alone isn't a letter, even in a form that Unicode counts as one, such as the half-width voicing mark of katakana.
- ß is always ss, and the Turkish ı and İ are always i, since capitals mustn't change a key. So a table can't tell those apart, even in a language tag. A dot above an i isn't an accent, whatever else the i has.

### Accents and vowel signs
- A name's letter can be read as one that the table names if they have the same base and it has all of that one's accents, however they were typed or stacked. So a table that names ǖ reads ṻ as ǖ, unless it names ṻ too. Where Unicode has no one character for a named letter, such as ẹ́, the table sees ẹ and then the accent, so it names ẹ too.
- Vowel signs are dropped like accents, so the English rules give राम and रोम the same key. One that a table names by itself is kept after any letter, and ends that letter, so a table that names सं and ि doesn't find सं in सिंह.
- An accent that's typed after Greek's iota subscript goes on the ι, as it does in capitals. A table's letters and contexts are composed first, for rule 9. So there an accent goes on the ι unless Unicode has one character for them all, as it does for ᾴ.
- U+0344 is two accents in one character, so at the start of a set it's two members.

### Reading a table
- A table's lines may end with LF, CR LF, CR, or Unicode's line or paragraph separator.
- Capitals don't matter in a table's letters, contexts or language tags. They do in its sounds.
- A rule is refused if its letters or contexts have punctuation or a tatweel, or a `^` or `$` on the wrong side, since it could never match. That includes one inside a character, as in ŀ or ½.
- A rule is refused if an earlier one for the same letters plainly hides it: each of the earlier one's contexts is empty, or has all of the later one's patterns. To branch, list the sounds in one rule.

### Sounds and languages
- In a text, white space around a sound isn't part of it.
- An invisible character in a sound is one that Unicode calls a control, a format character or default ignorable.
- A hyphen or a dash among other characters is a sound like any other, so "--" isn't silence.
- Letters and digits that stand for themselves are merged like any other sound, so 55 gives 5.
- A name whose letters are all silent has the empty key. That can't happen with the English rules.
- The longest rule is chosen before languages are considered, and a shorter one isn't tried if the longest has no compatible sound. A name that's left with no language, as it can be by a misspelled tag, gets no keys and no error.

### Words and pieces
- A name with letters but no words counts as one word, and can be found. Under a table that names only the Bengali vowel sign ো, its two halves with a space between them are such a name.
- A piece of one, two or three words has just those words, so an accent that stands alone between two of them is left out. The whole name is read as it was written, without its titles but with any such accent, and the whole heard name is only a piece when it isn't cut.
- A piece that's read as no letters pairs with nothing.
- An empty key still takes up its place in a piece's ranked keys, and counts toward the key limit.
- Searching, replacing and removing don't go through names that share neither a piece's letters nor a key with the one at hand, unless the two whole names have the same letters. A title or the empty key doesn't count as shared.

### Titles
- Titles and "and" are known by the letters that the table reads them as. So Miß is a title, and so is Dŕ unless the table names ŕ or its accent. "M. R." is two words, and neither is a title.
- A name is read as if its titles, and any "and" between two of them, had never been typed. So an accent that stands alone after one goes on the letter before the title.
- The neighbors of an "and" are the nearest words. So it's left out of "Mr. AND ? Mrs", but both stay in "Mr and and Mrs".
