# Notes

## Open questions about the spec
None.

## Rules that must always hold
1. Capitals and punctuation never change a name's keys.
2. At each position, the longest rule whose context fits is the one that's used.
3. No key mixes sounds from incompatible languages.
4. I never get the same key twice, or more keys than I asked for.
5. I get the best keys that there are, and I'm told exactly when the limit cut some off.
6. No key has the same sound twice in a row.
7. With the English rules, every name that has a letter in it gets a key.
8. My table's rules are all kept, in the order that I gave them.
9. No name or table makes a call panic or hang.
10. Adding or removing a tatweel never changes a name's keys.
11. Adding an accent to a letter never changes a name's keys, unless my table has that accent, alone or on some letter. Greek's iota subscript is a letter and not an accent, since the capital of ᾳ is ΑΙ, and rule 1 comes first.
12. Under any rules, a filed name that has letters is matched by those same letters with all three figures 0, whatever the capitals, spaces and punctuation of either. Titles count among those letters.
13. I get the best matches that there are, each id once, and I'm told exactly when the limit cut some off.
14. A search depends only on what's filed now, never on the order of filing, or on names that were removed or replaced.
15. Different names never match just because they share a title.
16. A match gives the name exactly as I filed it, title and all.
17. Where neither name has a title, they match just as they would if the index knew no titles.
18. A name that only a title's letters make exact never comes before one that's exact without them.
19. A table gives the same keys, or is refused alike, whether its letters and contexts are typed composed or decomposed.
20. No key has white space or an invisible character in it, however its table was given.

## Other rules
The owner has settled these eight.
- A sound lists the languages that it can occur in, and an untagged sound occurs in all. A key needs one language that all of its sounds share.
- A space is punctuation. A caller who wants keys for each word splits the name first, as the index does.
- Rank follows the order of sounds: a rule lists its likeliest sound first, and keys that stay closest to those come first.
- A letter with accents is read as a letter that the table names, with the same base and only accents that it has, however it was typed. Its other accents are dropped, apart from any that the table names by itself. The named letter that keeps the most accents wins, and in a tie, the one whose accents come earlier in the canonical decomposition of the name's letter.
- The Arabic tatweel (U+0640) is ignored like punctuation under every table, also where it only shows once a character is decomposed. Marks that make a sound longer, such as katakana's ー, are letters, and so is N'Ko's stretching mark.
- Vowel signs are dropped unless the table names them. So the English rules give राम and रोम the same key.
- A name that the table leaves no language, as a misspelled tag can, gets no keys and no error.
- The caller limits the size of names and tables. README.md has the costs.

These fill in the details.
- A rule is refused if an earlier one for the same letters plainly hides it: each of the earlier one's contexts is empty, or has all of the later one's patterns. To branch, list the sounds in one rule.
- A rule is refused if its letters or contexts have punctuation or a tatweel, or a `^` or `$` on the wrong side, since it could never match. That includes one inside a character, as in ŀ or ½.
- Any white space separates a context's patterns. In a text, white space around a sound isn't part of it.
- An invisible character in a sound is one that Unicode calls a control, a format character or default ignorable.
- A hyphen or a dash among other characters is a sound like any other, so "--" isn't silence.
- A table's lines may end with LF, CR LF, CR, or Unicode's line or paragraph separator.
- Capitals don't matter in a table's letters, contexts or language tags. They do in its sounds.
- ß is always ss, and the Turkish ı and İ are always i, since capitals mustn't change a key. So a table can't tell those apart, even in a language tag. A dot above an i isn't an accent, whatever else the i has.
- Symbols, invisible characters, and apostrophes that Unicode counts as letters, such as the ʻokina and the saltillo, are ignored like punctuation.
- An accent that stands alone isn't a letter, even in a form that Unicode counts as one, such as the half-width voicing mark of katakana.
- Where Unicode has no one character for an accented letter, such as ẹ́, a table that names it sees two letters: ẹ and then the accent. So it names ẹ too.
- An accent or a vowel sign that a table names by itself is kept after any letter. Such a vowel sign ends the letter before it, so a table that names सं and ि doesn't find सं in सिंह.
- An accent that's typed after Greek's iota subscript goes on the ι, as it does in capitals. A table's letters and contexts are composed first, for rule 19. So there an accent goes on the ι unless Unicode has one character for them all, as it does for ᾴ.
- A named letter's accents may be stacked in another order in the name, so a table that names ǖ reads ṻ as ǖ, unless it names ṻ too.
- U+0344 is two accents in one character, so at the start of a set it's two members.
- Letters and digits that stand for themselves are merged like any other sound, so 55 gives 5.
- A name whose letters are all silent has the empty key. That can't happen with the English rules.
- The longest rule is chosen before languages are considered. A shorter one isn't tried if the longest has no compatible sound.

The owner has settled these about the index.
- A name with letters but no words counts as one word, and can be found. Under a table that names only the Bengali vowel sign ো, its two halves with a space between them are such a name.
- A piece of one, two or three words has just those words, so an accent that stands alone between two of them is left out. The whole name is read as it was written, without its titles but with any such accent.
- A piece that's read as no letters pairs with nothing.
- An empty key pairs nothing, but still takes up its place in a piece's ranked keys, and counts toward the key limit.
- The whole heard name is only a piece when it isn't cut.
- Searching, replacing and removing don't go through names that share neither a piece's letters nor a key with the one at hand, unless the two whole names have the same letters. A title or the empty key doesn't count as shared.

These fill in the details about titles.
- A title is a word that's read as mr, mrs, ms, miss, mx, dr or prof. So Miß is one, and so is Dŕ unless the table names ŕ or its accent. "M. R." is two words, and neither is a title.
- A name is read as if its titles, and any "and" between two of them, had never been typed. So an accent that stands alone after one goes on the letter before the title.
- An "and" is any word that's read as those letters, and its neighbors are the nearest words. So it's left out of "Mr. AND ? Mrs", but both stay in "Mr and and Mrs".
