# Reviews

## 2027-01-07, at 6808b56
There's one small bug, in `Rules.new`. I found no answer from `rules.keys` or a search that README.md or NOTES.md rules out. A match is written as id (missed, cost, spare).

### Bug
**`Rules.new` accepts a sound with white space in it, and puts the space in keys.**
- Input: `Rules.new([Rule { letters: "c", sounds: [Sound { symbols: "S" }, Sound { symbols: " K" }] }, Rule { letters: "k", sounds: [Sound { symbols: "K" }] }])`. A caller gets those sounds by splitting "S, K" at its comma.
- Right answer: it fails at row 1 with `:bad_sound`. NOTES.md says "A sound with white space in it is refused", and README.md calls `Rules.new` the same as `Rules.parse`, which does refuse `a | | | S K`.
- What it did: it took the table, and gave Carl the keys "Sarl" and " Karl". So "Carl" finds nobody in an index that has "Karl". The sound "S K" is accepted too, also with a tab or a no-break space.

### For the owner to decide
1. **A title's letters can make different people an exact match.** File 1 "Mr Sparks" and 2 "Mrs Parks". "Mrs Parks" finds 1 (0, 0, 0) and then 2 (0, 0, 0), though "Ms Parks" finds only 2. In the same way, "Mrs Patel" ties with "Mr S. Patel", and the lower id goes first. This is the open question in NOTES.md, but it reaches ordinary names, and not just "Drlee". Rule 12 asks for it, and the ticket's "a title pairs with nothing" is against it.
2. **Titles that are joined to something still count as a name.** File 1 "Mr&Mrs Smith" and 2 "Mary Knight". "Mr&Mrs Night" puts Smith (1, 0, 1) ahead of Knight (1, 1, 1). The same happens with "Dr(Mrs)", and with the "and" of "Mr and Mrs". "Smith" doesn't find "Smith(Mrs), Ann". All of that follows from the ticket's words and titles.
3. **Many rows for one letter group load slowly, and README.md doesn't give that cost.** Rows such as `e | ^dant | $ | A`, each with its own context, took 6 s for 20,000, 55 s for 50,000 and 295 s for 100,000. The same 100,000 written as `dante | ^ | $ | A` took 0.2 s.
4. **`Rules.new` doesn't take a hyphen as silence.** With h as `Sound { symbols: "-" }`, Sarah has the key "sara-". It also takes `languages: ["german polish"]` as one language, which can leave a name no keys. Only a comment in src/rule.stet says that silence is `""` there.
5. **The default key limit loses some Polish names without warning,** as README.md says it may. "Yedrzeyevich" doesn't find "Jedrzejewicz", but does with a key limit of 100.
6. **Some Latin letters get no plain form.** The English rules don't join Ɔsei with Osei, or Ɗanjuma with Danjuma.

### What I tried
- 18,000 searches among filings, replacements and removals, against a separate model that tries every pairing. The names had titles, initials, accents and many ties. All agreed.
- 30,000 generated tables in twelve scripts. Each rule matched its own letters, and no key changed with capitals, composed or decomposed typing, punctuation, a tatweel or an accent that the table lacks.
- Tables with a byte order mark, odd line endings, invisible characters and bad rows, and names that only resemble titles.
- 100,000 names with widely spaced ids, with one name and with just a title; 300,000 filings with removals; a name of 20,000 words; a letter with 300,000 accents; and a key limit of 10,000. None took over 11 s.
- Long heard names, which README.md warns of. Among 100,000 names, one of 1,000 words took about 50 s, and 40 initials about 13 s when every name had two.
- `stet add` in a new project, which took 130 s, and README.md's three examples, which print what it says.
