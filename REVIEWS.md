# Reviews

## 2027-01-07, at 6808b56
There's one small bug, in `Rules.new`. I found no answer from `rules.keys` or a search that README.md or NOTES.md rules out. A match is written as id (missed, cost, spare).

### Bug
**`Rules.new` accepts a sound with white space in it, and puts the space in keys.**
- Input: `Rules.new([Rule { letters: "c", sounds: [Sound { symbols: "S" }, Sound { symbols: " K" }] }, Rule { letters: "k", sounds: [Sound { symbols: "K" }] }])`. A caller gets those sounds by splitting "S, K" at its comma.
- Right answer: it fails at row 1 with `:bad_sound`. NOTES.md says "A sound with white space in it is refused", and README.md calls `Rules.new` the same as `Rules.parse`, which does refuse `a | | | S K`.
- What it did: it took the table, and gave Carl the keys "Sarl" and " Karl". So "Carl" finds nobody in an index that has "Karl". The sound "S K" is accepted too, also with a tab or a no-break space.

### For the owner to decide
1. **A title's letters can make different people an exact match.** File 1 "Mr Sparks" and 2 "Mrs Parks". "Mrs Parks" finds 1 (0, 0, 0) and then 2 (0, 0, 0), though "Ms Parks" finds only 2. In the same way, "Mrs Patel" ties with "Mr S. Patel", and the lower id goes first. This is the open question in NOTES.md, but it reaches ordinary names, and not just "Drlee". Rule 12 asks for it, and the ticket's "a title pairs with nothing" is against it.
2. **Titles that are joined to something still count as a name.** File 1 "Mr&Mrs Smith" and 2 "Mary Knight". "Mr&Mrs Night" puts Smith (1, 0, 1) ahead of Knight (1, 1, 1). The same happens with "Dr(Mrs)", and with the "and" of "Mr and Mrs". "Smith" doesn't find "Smith(Mrs), Ann". All of that follows from the ticket's words and titles.
3. **Many rows for one letter group load slowly, and README.md doesn't give that cost.** Rows such as `e | ^dant | $ | A`, each with its own context, took 6 s for 20,000, 55 s for 50,000 and 295 s for 100,000. The same 100,000 written as `dante | ^ | $ | A` took 0.2 s.
4. **`Rules.new` doesn't take a hyphen as silence.** With h as `Sound { symbols: "-" }`, Sarah has the key "sara-". It also takes `languages: ["german polish"]` as one language, which can leave a name no keys. Only a comment in src/rule.stet says that silence is `""` there.
5. **The default key limit loses some Polish names without warning,** as README.md says it may. "Yedrzeyevich" doesn't find "Jedrzejewicz", but does with a key limit of 100.
6. **Some Latin letters get no plain form.** The English rules don't join Ɔsei with Osei, or Ɗanjuma with Danjuma.

### What I tried
- 18,000 searches among filings, replacements and removals, against a separate model that tries every pairing. The names had titles, initials, accents and many ties. All agreed.
- 30,000 generated tables in twelve scripts. Each rule matched its own letters, and no key changed with capitals, composed or decomposed typing, punctuation, a tatweel or an accent that the table lacks.
- Tables with a byte order mark, odd line endings, invisible characters and bad rows, and names that only resemble titles.
- 100,000 names with widely spaced ids, with one name and with just a title; 300,000 filings with removals; a name of 20,000 words; a letter with 300,000 accents; and a key limit of 10,000. None took over 11 s.
- Long heard names, which README.md warns of. Among 100,000 names, one of 1,000 words took about 50 s, and 40 initials about 13 s when every name had two.
- `stet add` in a new project, which took 130 s, and README.md's three examples, which print what it says.

## 2027-01-07, at 1b99da4
This review looked where the one above didn't, and found two small bugs. No code has changed since that one, so its findings stand.

### Bugs
**1. A set splits some accented letters in two, without an error, and the accent then changes other names' keys.**
- Input: `Rules.parse("n | | [a\u{1dc4}o] | X")`, whose set has a᷄ (a with a macron-acute) and o. A likelier one is a Hebrew row for nun before bet or pe with a dagesh, typed as a letter and then its dot: `Rules.parse("\u{5e0} | | [\u{5d1}\u{5bc}\u{5e4}\u{5bc}] | M")`.
- Right answer: each fails at row 1 with `:bad_after`, as `[ẹ́o]` does. NOTES.md says "In a set, an accent belongs to the letter before it", and README.md says that a letter that's read as two can't go in brackets. Neither mark is a vowel sign. The Hebrew row is refused if its letters are typed as U+FB31 and U+FB44, which Unicode counts as the same text.
- What it did: it took both tables. The rules fit before the bare letter too, so "na" has the key Xa, and nun before a plain pe becomes M. The accent is also kept on every other letter. So "Ali᷄" doesn't find "Ali", and Dan with a dagesh (`\u{5d3}\u{5bc}\u{5df}`) doesn't find Dan without one. With the same letters as patterns of their own, those rules don't fit, and both searches give (0, 0, 0).
- Sets with Hebrew's shin dot, Kannada's nukta or the mark of カ゚ are split too, though one with Devanagari's nukta is refused.

**2. The English rules don't find Sapphire from Saphire.**
- Input: file 1 "Sapphire" and 2 "Seann". Search for "Saphire", "Safire" and "Sean".
- Right answer: the first two find 1, and the third finds 2. They sound the same, and README.md says that the English rules "find a name whose consonant is doubled".
- What it did: each found nothing. Sapphire has the keys SAPFAR and SAPFARA, and Saphire has SAFAR and SAFARA. Seann has SAN, and Sean has XAN. Sappho and Apphia miss Sapho and Aphia too.

### For the owner to decide
1. **An index fills slowly under a large table.** I added rows such as `dante | ^ | $ | DANTE` to the English ones, and filed 100,000 names of two or three words, on a machine that was busy for part of the time. That took 5 s with no added rows, 91 s with 30,000 and 14 minutes with 300,000. README.md gives 2 ms for a name's keys under such a table, but filing one takes about 8. Searches stayed quick among 2,000 names.
2. **An initial finds other initials, and not the name that it stands for.** File 1 "John Smith", 2 "A. Smith" and 3 "H. Smith". "J. Smith" finds 2 (0, 2, 0), 3 (0, 3, 0) and only then 1 (1, 0, 1). All vowels share the key A, and J has that and H. It follows from the ticket, but in a list of initials the right guest can be cut off.
3. **The English rules miss some common pairs.** These share no key: McGuire and McGwire (though Maguire finds McGwire), Deborah and Debra, Lincoln and Lincon, Middleton and Middelton, DeSean and DeShawn, and Hernandez and Ernandez.
4. **A sound that only looks right goes into keys.** With an en dash for silence, as a word processor types it, `h | | | –` leaves a dash at the end of Sarah's key. A zero-width space after the K of `c | | | K` gives Carl another key than Karl. NOTES.md refuses neither.

### What I tried
- About 700 real and misheard spellings under the English rules, in groups, and each with every consonant but h and w doubled in turn, and after Mc and Mac.
- Tables typed composed and decomposed, with 1,987 letters in a group, a context and both kinds of set. Only sets differed, for 52 Hebrew, Tibetan and other characters, as in bug 1.
- 5,559 tables in seven scripts with their rows reversed, and 139,000 characters with an unrelated row added to the English rules. No key changed that shouldn't.
- Indexes of 100,000 Chinese, Vietnamese, Korean, Hindi and Polish names, drawn from very few words. Filing took 4 to 6 s, or 19 s for Polish, and a search took about 0.2 s.
- The largest and smallest ids, the largest limits, an empty table, changing a copy of an index, and 729 tasks searching one index at once.
- A caller built for JavaScript and for WebAssembly, which agreed with the native build on 705 names' keys and 2,000 searches. `stet release` passes.
