# Reviews

## 2027-01-07, at 0dcad80
I found no bug in how providers are chosen. There are two small ones, in the demo and in what counts as an emoji.

### What I tried
- A caller outside the project, against a model that I wrote from README.md and NOTES.md, with ICU's graphemes and scripts. I ran 300,000 random texts with random catalogs, and 260,218 translated program messages. Only bug 2 differed.
- The ticket's cases, README.md's examples, and a release of a program that imports the package.
- 1,746 Chinese messages with “…”. Without `pair_quotes`, 1,425 have a quotation's marks in two fonts. With it, none does.
- 2,182 standard emoji and emoji sequences, empty text, control characters, an empty cluster, symbols up to 2^32 − 1, and refused catalogs.
- Fifteen kinds of long input, such as rows of flags, joiners, conjuncts, nested marks and stray marks, at 1 and 4 million characters. The time was linear. 33 million characters took 5 s and 3.7 GB.

### Bugs
1. **The demo gives wrong byte offsets for an argument that isn't UTF-8.**
   - Input: the argument `$'caf\xe9 \xd7\x90'`, which is `café` in Latin-1, a space and א.
   - Right: א is at byte 5 of the argument. Refusing the argument would do too.
   - Seen: "No font has א, at byte 8", with no warning. The byte E9 is printed and reported as U+10FEE9, a private-use character that isn't in the input.
2. **Some pictures that are text by default are emoji, though NOTES.md says that they aren't.**
   - Input: `❤\u{200d}🔥`, `🏳\u{200d}🌈` or `⛓\u{200d}💥`, with two fonts that both cover it. `:emoji` prefers the second, and the first leads `last_resort`.
   - Right, by NOTES.md: the first font. The first character is text by default and there's no U+FE0F or skin tone, so it "isn't an emoji".
   - Seen: the second font, while `👁\u{200d}🗨` and `🏳\u{200d}⚧` get the first. The owner may well prefer this answer to the rule.

### For the owner to decide
Each of these follows README.md or NOTES.md, but could hurt a user. The first three use the demo, which has `pair_quotes` on.

1. **Should a ’ at the end of a line close?** This is the open question in NOTES.md. `東‘yes’\nNo` gives Mincho `東‘`, Serif `yes’\nNo`, though the ticket's wording makes that ’ a closing mark. The ‘ also stays open, so the harm reaches later lines. In `東‘yes’\nNo (dogs’ 東)` it pairs with the apostrophe, and the parentheses get Serif and Mincho. With a space for the line break, both pairs are kept.
2. **Should a quotation be able to break a pair of brackets?** Some write ‘ as a letter. In `Hawai‘i (dogs’ 東)` it pairs with the apostrophe, so `(` gets Serif and `)` Mincho. README.md only warns that a quotation can end early.
3. **Should brackets pair across paragraphs?** `打开“1) a.txt”。` keeps its marks in one font. After an earlier paragraph with `:(`, the `)` pairs with that, and the marks get Mincho and Serif.
4. **Should punctuation stay uncovered when a font nearby has it?** Say that only Song has fullwidth punctuation, Han prefers it, and it isn't in `last_resort`. In `OK！「OK」東` the `！` is uncovered though the next character gets Song, and in `OK！東` it's covered.
5. **Should a decomposed letter count as its composed form?** With the ticket's fonts, `café` is covered, but in `cafe\u{301}` the last letter is uncovered. It's reported, and README.md says that code points have to be covered, but it doesn't tell callers to normalize their text.

## 2027-01-07, at 9adece0
This review looked where the one above didn't. I found no bug in how providers are chosen either. There are two small ones, in the demo and in which types can be a class. The code hasn't changed, so the bugs and questions above still stand.

### What I tried
- `split` and `first_choice` with a record as the class, from a caller outside the project, against a model that I wrote from README.md. All 200,000 random cases agreed. They had up to 20 providers, both sets, empty clusters, blank brackets, repeated names in lists, and symbols and kinds up to 2^32 − 1.
- Eight other class types. Only bug 2's was refused.
- Rules 9 and 12, against the commits from before the sets and before `pair_quotes`. The same calls gave the same answers on 40,000 texts. Adding `pair_quotes` cost those calls nothing, and adding the sets cost them 10% more instructions.
- A caller built as JavaScript and as WebAssembly. Both agreed with the native build on 50,000 texts, and their time was linear.
- 64 tasks sharing one catalog, `stet prove deps` in an importer, and the ranges of two DejaVu fonts.
- Large catalogs, and many kinds of bracket. Two million ranges in four orders took at most 22 ms, and a million nested kinds took 0.2 s. 10,000 classes with 10,000 last resorts took 0.4 s and about 800 MB.
- The demo with empty arguments, control characters, marks on brackets, and the last 768 code points.

### Bugs
1. **The demo garbles a valid UTF-8 argument that has a private-use character from U+10FE80 to U+10FEFF.** Bug 1 above is similar, but refusing arguments that aren't UTF-8 wouldn't mend this one.
   - Input: the argument `$'\xf4\x8f\xbb\xa9 \xd7\x90'`, which is U+10FEE9, a space and א.
   - Right: the runs spell out the argument, and two graphemes are uncovered, at bytes 0 and 5.
   - Seen: U+10FEE9 is printed and reported as four other characters, U+10FEF4, U+10FE8F, U+10FEBB and U+10FEE9, and א is "at byte 17". There's no warning. `split_text` itself accepts the character.
2. **`Str` can't be a class, though README.md says that "a class is any type that can be a Map's key".**
   - Input: `var preferences = Map<Str, List<Text>>()`, with `preferences["en"] = ["a"]`, passed to `Catalog.new`.
   - Right, by README.md: it builds, since that Map builds and works by itself.
   - Seen: the compiler refuses the call, as "`Catalog.new` needs a type that is Owned, and `Str` isn't". `Text` works, so the owner may prefer to change the sentence.

### For the owner to decide
Both follow README.md, but could hurt a user.

1. **Should a character that joins onto the next letter stay with it?** The Arabic tatweel (U+0640) has no script of its own, so it's neutral and follows the text before it. Say that Arabic prefers DejaVu Sans Mono, and DejaVu Sans leads `last_resort`. In `PDF\u{640}\u{627}\u{62a}`, a Latin word with an Arabic plural ending, the tatweel gets Sans and the letters that it joins get Mono. The same happens after `OK` and a space. Unicode's Script_Extensions says which scripts use such a character, and Latin isn't one of the tatweel's.
2. **Should digits stay in a font that was only brought in for one sign?** In the demo, `Room 12〜14` gives Serif `Room 12` and Mincho `〜14`, so the two numbers are in different fonts, though the text has no Japanese letter. That's rule 6. README.md only warns of it for emoji fonts, and `attracts_neutrals: false` wouldn't suit a font that's also used for text.
