# Reviews

## 2027-01-07, at 0dcad80
I found no bug in how providers are chosen. There are two small ones, in the demo and in what counts as an emoji.

### What I tried
- A caller outside the project, against a model that I wrote from README.md and NOTES.md, with ICU's graphemes and scripts. I ran 300,000 random texts with random catalogs, and 260,218 translated program messages. Only bug 2 differed.
- The ticket's cases, README.md's examples, and a release of a program that imports the package.
- 1,746 Chinese messages with “…”. Without `pair_quotes`, 1,425 have a quotation's marks in two fonts. With it, none does.
- 2,182 standard emoji and emoji sequences, empty text, control characters, an empty cluster, symbols up to 2^32 − 1, and refused catalogs.
- Fifteen kinds of long input, such as rows of flags, joiners, conjuncts, nested marks and stray marks, at 1 and 4 million characters. The time was linear. 33 million characters took 5 s and 3.7 GB.

### Bugs
1. **The demo gives wrong byte offsets for an argument that isn't UTF-8.**
   - Input: the argument `$'caf\xe9 \xd7\x90'`, which is `café` in Latin-1, a space and א.
   - Right: א is at byte 5 of the argument. Refusing the argument would do too.
   - Seen: "No font has א, at byte 8", with no warning. The byte E9 is printed and reported as U+10FEE9, a private-use character that isn't in the input.
2. **Some pictures that are text by default are emoji, though NOTES.md says that they aren't.**
   - Input: `❤\u{200d}🔥`, `🏳\u{200d}🌈` or `⛓\u{200d}💥`, with two fonts that both cover it. `:emoji` prefers the second, and the first leads `last_resort`.
   - Right, by NOTES.md: the first font. The first character is text by default and there's no U+FE0F or skin tone, so it "isn't an emoji".
   - Seen: the second font, while `👁\u{200d}🗨` and `🏳\u{200d}⚧` get the first. The owner may well prefer this answer to the rule.

### For the owner to decide
Each of these follows README.md or NOTES.md, but could hurt a user. The first three use the demo, which has `pair_quotes` on.

1. **Should a ’ at the end of a line close?** This is the open question in NOTES.md. `東‘yes’\nNo` gives Mincho `東‘`, Serif `yes’\nNo`, though the ticket's wording makes that ’ a closing mark. The ‘ also stays open, so the harm reaches later lines. In `東‘yes’\nNo (dogs’ 東)` it pairs with the apostrophe, and the parentheses get Serif and Mincho. With a space for the line break, both pairs are kept.
2. **Should a quotation be able to break a pair of brackets?** Some write ‘ as a letter. In `Hawai‘i (dogs’ 東)` it pairs with the apostrophe, so `(` gets Serif and `)` Mincho. README.md only warns that a quotation can end early.
3. **Should brackets pair across paragraphs?** `打开“1) a.txt”。` keeps its marks in one font. After an earlier paragraph with `:(`, the `)` pairs with that, and the marks get Mincho and Serif.
4. **Should punctuation stay uncovered when a font nearby has it?** Say that only Song has fullwidth punctuation, Han prefers it, and it isn't in `last_resort`. In `OK！「OK」東` the `！` is uncovered though the next character gets Song, and in `OK！東` it's covered.
5. **Should a decomposed letter count as its composed form?** With the ticket's fonts, `café` is covered, but in `cafe\u{301}` the last letter is uncovered. It's reported, and README.md says that code points have to be covered, but it doesn't tell callers to normalize their text.
