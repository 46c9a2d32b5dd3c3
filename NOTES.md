# Notes

## Open questions about the spec
- **What makes language tags incompatible?** Decided: a sound lists the languages that it can occur in, and an untagged sound occurs in all. A key needs one language that all of its sounds share.
- **Is a space punctuation?** Decided: yes. Otherwise "Smith-Jones" couldn't have the keys of both "SmithJones" and "Smith Jones". A caller who wants keys for each word splits the name first.
- **How are keys ranked?** Decided: a rule lists its likeliest sound first, and keys that stay closest to those come first.

## Rules that must always hold
1. Capitals and punctuation never change a name's keys.
2. At each position, the longest rule whose context fits is the one that's used.
3. No key mixes sounds from incompatible languages.
4. I never get the same key twice, or more keys than I asked for.
5. I get the best keys that there are, and I'm told exactly when the limit cut some off.
6. No key has the same sound twice in a row.
7. With the English rules, every name that has a letter in it gets a key.
