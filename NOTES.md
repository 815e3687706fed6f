# Notes

## Open questions
- **May a cluster go to a provider that covers it, but isn't on its class's list?** SPEC.md says both "a preferred provider" and "whatever nobody covers". Here it may not, since a list may leave a provider out on purpose, such as a voice for the wrong language. The cluster is reported as uncovered. A caller who wants the other reading names every provider as a last resort.
- **Which neighbor gets a neutral cluster that both cover?** SPEC.md doesn't say. Here it's the one before.
- **Should a neutral cluster or a bracket follow a later one?** Here it doesn't, apart from the pair around it, since the later one's provider depends on the earlier one's. It matters when a provider isn't on the earlier one's list, so naming every provider as a last resort avoids both cases below. The alternative is a second pass from right to left.
  - In `OK！「OK」東`, the brackets get the font of 東, and `！` stays uncovered.
  - A closing bracket can follow a neutral cluster of another class, and leave its opening bracket uncovered, though that provider covers both.
- **Should an emoji that lacks its U+FE0F count as one?** Unicode leaves that open. Here a bare ❤, a keycap with no selector, and a skin tone after a space are neutral, so an emoji font only gets them as a last resort or from the list for `:script(:common)`.
- **Should brackets pair across paragraphs?** Here they do, so a stray `(` decides the font of a `)` on a later line. A caller who doesn't want that splits each paragraph by itself.

## Rules that must always hold
1. Nothing is lost or repeated: the runs cover the input exactly, in order, and never split a cluster.
2. No provider is given a cluster that it doesn't cover in full.
3. A cluster that isn't neutral goes to the first preferred provider that covers all of it, whatever is around it.
4. Adjacent runs never have the same provider.
5. Every cluster that has no provider is reported, and none is left without one if a preferred provider covers it.
6. A neutral cluster, such as a space, doesn't interrupt a run whose provider covers it, unless it's a paired bracket or the provider was set not to attract neutrals.
7. Paired brackets get the same provider if a preferred one, or one that a neighbor or any strong cluster inside offers, covers both.
8. A neutral cluster or a pair only uses its list if no neighbor in README.md's table covers it and attracts neutrals.

## Other rules
- A cluster with no symbols is accepted, and every provider covers it.
- A provider with no ranges, an empty list and a name that's repeated within a list are all accepted.
- In text, a grapheme is a bracket if its first code point is one, even if it has a script, as Tibetan's brackets do.
- In text, canonically equivalent brackets are of one kind, so U+2329 pairs with U+3009. A fullwidth bracket doesn't pair with an ASCII one.
- In text, quotation marks are neutral and aren't paired, since which one opens depends on the language.
- In text, private-use and unassigned characters are strong, and their class is `:script(:unknown)`.
- In text, a grapheme is an emoji if Unicode shows its first character as one by default, or if U+FE0F or a skin tone asks for that. U+FE0E makes it text.
