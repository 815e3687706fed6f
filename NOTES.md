# Notes

## Open questions
- **May a cluster go to a provider that covers it, but isn't on its class's list?** SPEC.md says both "a preferred provider" and "whatever nobody covers". Here it may not, since a list may leave a provider out on purpose, such as a voice for the wrong language. The cluster is reported as uncovered. A caller who wants the other reading names every provider as a last resort.
- **Which neighbor gets a neutral cluster that both cover?** SPEC.md doesn't say. Here it's the one before.

## Rules that must always hold
1. Nothing is lost or repeated: the runs cover the input exactly, in order, and never split a cluster.
2. No provider is given a cluster that it doesn't cover in full.
3. A cluster that isn't neutral goes to the first preferred provider that covers all of it, whatever is around it.
4. Adjacent runs never have the same provider.
5. Every cluster that has no provider is reported, and none is left without one if a preferred provider covers it.
6. A neutral cluster, such as a space, doesn't interrupt a run whose provider covers it, unless it's a paired bracket or the provider was set not to attract neutrals.
7. Paired brackets get the same provider if a preferred one, or one that the text around or inside offers, covers both.

## Other rules
- A cluster with no symbols is accepted, and every provider covers it.
- A provider with no ranges, an empty list and a name that's repeated within a list are all accepted.
- In text, a grapheme is a bracket if its first code point is one, even if it has a script, as Tibetan's brackets do.
- In text, canonically equivalent brackets are of one kind, so U+2329 pairs with U+3009. A fullwidth bracket doesn't pair with an ASCII one.
- In text, quotation marks are neutral and aren't paired, since which one opens depends on the language.
- In text, private-use and unassigned characters are strong, and their class is `:script(:unknown)`.
- In text, a character is an emoji if Unicode shows it as one by default, or if U+FE0F or a skin tone asks for that. U+FE0E makes it text.
