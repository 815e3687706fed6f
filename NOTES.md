# Notes

## Open questions
None.

## Rules that must always hold
In these rules, every provider covers the ignorable symbols. A blank cluster, which has symbols and only ignorable ones, isn't strong, neutral or a bracket, whatever its role. With `pair_quotes`, the marks “ ” ‘ ’ are brackets, apart from a ’ that's an apostrophe.

1. Nothing is lost or repeated: the runs cover the input exactly, in order, and never split a cluster.
2. Nothing is lost silently: a provider is only given a symbol that it lacks if that symbol is ignorable or optional, and exactly the clusters that lose an optional one are reported as approximate. A symbol in both sets is ignorable.
3. A strong cluster goes to the first provider on its list that covers all of it, whatever is around it. It's only approximate if there's none, and it never goes to a provider that's off its list.
4. Adjacent runs never have the same provider.
5. Every cluster that has no provider is reported, and none is left without one if a preferred provider covers it, or lacks only optional symbols.
6. A neutral cluster, such as a space, doesn't interrupt a run whose provider covers it, unless it's a paired bracket, the provider was set not to attract neutrals, or the run has only blank clusters.
7. Paired brackets get the same provider if a preferred one, or one that a neighbor or any strong cluster inside offers, covers both, or lacks only optional symbols.
8. A neutral cluster or a pair only uses its list if no neighbor in README.md's table covers all of it and attracts neutrals.
9. Callers who give neither set of symbols get the same answers, from the same calls, as before there were sets, apart from the graphemes that rule 13 makes emoji.
10. Adding or removing blank clusters never changes the provider of a cluster that isn't blank.
11. With `pair_quotes`, the two marks of a quotation get one provider whenever the rules for a pair of brackets find one.
12. Callers who don't ask for `pair_quotes` get the same answers, from the same calls and at the same speed, as before there was that option, apart from the graphemes that rule 13 makes emoji.
13. Pictures that are joined into one grapheme are an emoji, unless U+FE0E asks for text. That's a grapheme whose first character has Unicode's Emoji property, and in which U+200D is directly followed by a character that has it.
14. The demo's runs spell out each argument byte for byte, and its offsets are into that argument, or else it refuses.

## Other rules
- The neighbor before wins a tie.
- A neutral cluster or a bracket doesn't follow a later one, apart from the pair around it.
- A blank cluster gets the provider of the cluster just before it, or else of the next cluster that isn't blank, or else the first on its list, even one that doesn't attract neutrals. It doesn't look past a next cluster that's uncovered.
- A cluster that none of its candidates covers goes to the first of them that lacks only optional symbols, however many. A pair is tried in full, then without its optional symbols, and only then as separate brackets.
- Asking the catalog, by `covers` or `first_choice`, answers from the providers' own ranges.
- A backward range in either set is refused, with an error that says which set has it.
- A cluster with no symbols is accepted, and every provider covers it. It isn't blank.
- A cluster of only optional symbols isn't blank either, and may go to a provider that has none of them.
- A provider with no ranges, an empty list and a name that's repeated within a list are all accepted.
- In text, a grapheme is a bracket if its first code point is one, even if it has a script, as Tibetan's brackets do.
- In text, canonically equivalent brackets are of one kind, so U+2329 pairs with U+3009. A fullwidth bracket doesn't pair with an ASCII one.
- In text, quotation marks are neutral and aren't paired, since which one opens depends on the language. Only `pair_quotes` changes that, and only for “ ” and ‘ ’, which are two kinds of bracket.
- With `pair_quotes`, a ’ is an apostrophe if the nearest graphemes on both sides that aren't blank have the class `:script(:latin)`. It then has the role that it has without the option. Any other ’ is a closing mark.
- In text, private-use and unassigned characters are strong, and their class is `:script(:unknown)`.
- In text, a grapheme is an emoji exactly when its first character has the Emoji property, it has no U+FE0E, and it has one of these: a character that Unicode shows as an emoji by default (a skin tone is one), U+FE0F, or U+200D directly followed by a character with the Emoji property.
- In text, the two sets don't change a grapheme's class, so a space with a Mongolian variation selector is Mongolian.
