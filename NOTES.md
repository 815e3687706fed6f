# Notes

## Open questions
None.

## Rules that must always hold
These use README.md's words. In them, every provider covers the ignorable symbols, and a blank cluster isn't strong, neutral or a bracket, whatever its role.

1. Nothing is lost or repeated: the runs cover the input exactly, in order, and never split a cluster.
2. Nothing is lost silently: a provider is only given a symbol that it lacks if that symbol is ignorable or optional, and exactly the clusters that lose an optional one are reported as approximate. A symbol in both sets is ignorable.
3. A strong cluster goes to the first provider on its list that covers all of it, whatever is around it. It's only approximate if there's none, and it never goes to a provider that's off its list.
4. Adjacent runs never have the same provider.
5. Every cluster that has no provider is reported, and none is left without one if a preferred provider covers it, or lacks only optional symbols.
6. A neutral cluster, such as a space, doesn't interrupt a run whose provider covers it, unless it's a paired bracket, the provider was set not to attract neutrals, or the run has only blank clusters.
7. Paired brackets get the same provider if a preferred one, or one that a neighbor or any strong cluster inside offers, covers both, or lacks only optional symbols. With `pair_quotes`, the marks “ ” ‘ ’ are brackets in all of these rules, apart from a ’ that's an apostrophe.
8. A neutral cluster or a pair only uses its list if no neighbor in README.md's table covers all of it and attracts neutrals.
9. Adding or removing blank clusters never changes the provider of a cluster that isn't blank.
10. A grapheme is an emoji exactly when its first character has Unicode's Emoji property, it has no U+FE0E, and it has one of these: a character that Unicode shows as an emoji by default (a skin tone is one), U+FE0F, or U+200D directly followed by a character with the Emoji property.
11. The demo's runs spell out each argument byte for byte, and its offsets are into that argument, or else it refuses.

## Other rules
- A provider with no ranges, an empty list and a name that's repeated within a list are all accepted.
- The error for a backward range in either set says which set has it.
- A cluster with no symbols is accepted, and every provider covers it. It isn't blank.
- A cluster of only optional symbols isn't blank either, and may go to a provider that has none of them.
- In text, a grapheme is a bracket if its first code point is one, even if it has a script, as Tibetan's brackets do.
- In text, canonically equivalent brackets are of one kind, so U+2329 pairs with U+3009. A fullwidth bracket doesn't pair with an ASCII one.
- In text, private-use and unassigned characters are strong, and their class is `:script(:unknown)`.
- In text, the two sets don't change a grapheme's class, so a space with a Mongolian variation selector is Mongolian.
