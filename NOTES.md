# Notes

## Open questions about the spec
- **What makes language tags incompatible?** Decided: a sound lists the languages that it can occur in, and an untagged sound occurs in all. A key needs one language that all of its sounds share.
- **Is a space punctuation?** Decided: yes. Otherwise "Smith-Jones" couldn't have the keys of both "SmithJones" and "Smith Jones". A caller who wants keys for each word splits the name first.
- **How are keys ranked?** Decided: a rule lists its likeliest sound first, and keys that stay closest to those come first.
- **Does a named letter keep its accent under a second one?** Built: no. A table that names ê reads Nguyễn with a plain e, unless it names ễ too. Reading it as ê would spare a Vietnamese table a row for each tone, and would change stored keys.
- **Is the Arabic tatweel punctuation?** Built: no, since Unicode calls it a letter. It only stretches a word, but محمـــد and محمد get different keys. Ignoring it would join them.
- **Are vowel signs accents?** Built: yes, unless the table names them. So the English rules give राम and रोम the same key.
- **Should a name that gets no key be an error?** Built: no. If a table leaves it no language, as a misspelled tag can, the result is empty, just as for a blank name.
- **Should long names and extreme tables be refused?** Built: no, the caller limits them. README.md has the costs.

## Rules that must always hold
1. Capitals and punctuation never change a name's keys.
2. At each position, the longest rule whose context fits is the one that's used.
3. No key mixes sounds from incompatible languages.
4. I never get the same key twice, or more keys than I asked for.
5. I get the best keys that there are, and I'm told exactly when the limit cut some off.
6. No key has the same sound twice in a row.
7. With the English rules, every name that has a letter in it gets a key.
8. My table's rules are all kept, in the order that I gave them.
9. No name or table makes a call panic or hang.

## Other rules
- A rule is refused if an earlier one for the same letters plainly hides it: each of the earlier one's contexts is empty, or has all of the later one's patterns. To branch, list the sounds in one rule.
- A rule is refused if its letters or contexts have punctuation, or a `^` or `$` on the wrong side, since it could never match. That includes the punctuation inside ŀ or ½.
- A table's lines may end with LF, CR LF, CR, or Unicode's line or paragraph separator.
- Capitals don't matter in a table's letters, contexts or language tags. They do in its sounds.
- ß is always ss, and the Turkish ı and İ are always i, since capitals mustn't change a key. So a table can't tell those apart, even in a language tag.
- Symbols, invisible characters, and apostrophes that Unicode counts as letters, such as the ʻokina and the saltillo, are ignored like punctuation.
- An accent that stands alone isn't a letter, even in a form that Unicode counts as one, such as the half-width voicing mark of katakana.
- Where Unicode has no one character for an accented letter, such as ẹ́, a table that names it sees two letters: ẹ and then the accent. An accent or a vowel sign that a table names by itself is kept after any letter.
- In a set, an accent belongs to the letter before it, and a vowel sign is a member of its own.
- Letters and digits that stand for themselves are merged like any other sound, so 55 gives 5.
- A name whose letters are all silent has the empty key. That can't happen with the English rules.
- The longest rule is chosen before languages are considered. A shorter one isn't tried if the longest has no compatible sound.
