# fallback
Mixed text may need several fonts, speech voices or encodings. This package splits a sequence into runs, and gives each run to a preferred *provider* that covers it. It keeps clusters whole, lets spaces and punctuation stay with their neighbors, keeps paired brackets together, and reports whatever nobody covers.

Add it to a Stet project with `stet add PATH/TO/THIS/FOLDER text/fallback`.

## Splitting text
```stet
import text/fallback { Catalog, Provider, Range }
import text/fallback/text { TextClass, split_text }

fn main() {
  ascii = Range { first: 0x20, last: 0x7e }
  providers = [
    Provider { name: "Serif", ranges: [ascii] },
    Provider { name: "Mincho", ranges: [ascii, Range { first: 0x3000, last: 0x9fff }] },
  ]

  var preferences = Map<TextClass, List<Text>>()
  preferences[:script(:han)] = ["Mincho"]
  fonts = Catalog.new(providers, preferences, last_resort: ["Serif", "Mincho"])

  for run in split_text(fonts, "Tokyo (東京) ☃").runs {
    font = if run.provider is some(id) { fonts.name(id) } else { "nobody" }
    Console.print("{font}: <{run.text}>")
  }
}
```
```text
Serif: <Tokyo (>
Mincho: <東京>
Serif: <) >
nobody: <☃>
```
The clusters are graphemes, and each one's class is its script or `:emoji`. Those with no script, such as spaces, digits and punctuation, are neutral, and their class is `:script(:common)`. Each run has its byte offset, and the result's `uncovered` lists the graphemes that got no provider.

Every code point has to be covered, even a line break, a joiner or a variation selector. Fonts often leave those out of their tables, so add them to a font's ranges. Give an emoji font `attracts_neutrals: false`, or it will take the spaces and digits that follow an emoji. Put it at the end of `last_resort` too, since a picture that's text by default, such as 🕵, isn't of the class `:emoji`.

demo/main.stet is a longer example, which splits its arguments. Build it with `stet build demo/main.stet`.

## Your own symbols, classes and clusters
A symbol is any u32, and a class is any type that can be a Map's key.
```stet
import text/fallback { Catalog, Cluster, Provider, Range, Symbol }

type Language = english | french

fn main() {
  providers = [
    Provider { name: "Ann", ranges: [Range { first: 0, last: 9 }] },
    Provider { name: "Luc", ranges: [Range { first: 0, last: 19 }] },
  ]

  var preferences = Map<Language, List<Text>>()
  preferences[:english] = ["Ann", "Luc"]
  preferences[:french] = ["Luc"]
  voices = Catalog.new(providers, preferences)

  sounds: List<Symbol> = [1, 2, 0, 3, 15, 99]
  clusters: List<Cluster<Language>> = [
    Cluster { symbols: sounds[0..2], class: :english },
    Cluster { symbols: sounds[2..3], class: :french, role: :neutral },  // A pause.
    Cluster { symbols: sounds[3..5], class: :english },  // Ann can't say 15.
    Cluster { symbols: sounds[5..6], class: :french },
  ]

  split = fallback.split(voices, clusters)
  for run in split.runs {
    if run.provider is some(id) { Console.print("{voices.name(id)}: {run.start}..{run.end}") }
  }

  Console.print("uncovered: {split.uncovered}")
}
```
```text
Ann: 0..2
Luc: 2..3
uncovered: [3]
```
A run is `clusters[run.start..run.end]`, and its provider is a position in `providers`. Clusters that none of their candidates covers form runs whose provider is none. To have every provider tried, name them all in `last_resort`. `Catalog.new` fails on a repeated name, an unknown name or a range that runs backward.

## How a provider is chosen
A class's *list* is its preferences, followed by `last_resort`. Each cluster goes to the first of these candidates that covers all of it.

A cluster's *neighbors* are the candidates that come before its list.

| Role | Candidates, in order |
|-|-|
| `:strong`, the default | Its list. |
| `:neutral` | The provider of the cluster just before it, of the next strong cluster, of the last strong cluster, and of the pair around it. Then its list. |
| `:open(kind)` and `:close(kind)`, as a pair | The provider of the cluster just before the pair, of the last strong cluster before it, and of the next one after it. Then that of the first and the last strong cluster inside, and of the pair around this one. Then the opening bracket's list, and the closing one's. Then the providers of the other strong clusters inside, in order. A candidate has to cover both. |

- The search for a strong neighbor passes over clusters that are uncovered. A provider with `attracts_neutrals: false` is passed over too, and only gets a neutral cluster through a list.
- The pair around a cluster is the innermost one, and its provider is that of its opening bracket.
- A closing bracket pairs with the latest open one of its kind, and any that were opened since then stay unpaired. A bracket is treated as neutral if it has no partner, or if no candidate covers both.

The time is linear in the input, times the number of providers that are tried. In bench/main.stet, a million characters of mixed text take about 0.1 s and 100 MB. They take about 6 s if each has to try 200 fonts of 1,000 ranges.

## What's proved
`Catalog.new`, `split` and `split_text` always end and never panic, unless memory runs out.

**`Catalog.new`**
- It fails exactly when two providers share a name, a list has an unknown name or a range runs backward.
- A catalog has exactly the providers, the coverage and the lists that it was given.

**`split`**
- The runs cover the clusters exactly and in order, none is empty, and none splits a cluster.
- Adjacent runs never have the same provider.
- A strong cluster goes to the first provider on its list that covers all of it.
- A neutral cluster or a pair of brackets goes to the first of its candidates in the table above that covers all of it.
- No provider is given a symbol that it lacks.
- `uncovered` lists exactly the clusters with no provider, in order, and nobody on their lists covers them.
- A `:neutral` cluster stays in the run before it, if that run's provider covers it and attracts neutrals.
- A neutral cluster or a bracket only goes to a provider on its list or its partner's, or to a neighbor in the table or text inside its pair that attracts neutrals.
- If such a neighbor covers a neutral cluster or a pair, then a neighbor gets it.
- The pairs of brackets are exactly those described above, and they never cross.
- A pair has one provider if any on its lists, or any neighbor in the table or strong cluster inside that attracts neutrals, covers both brackets.

**`split_text`**
- The runs spell out the text exactly, with the right byte offsets. None is empty or splits a grapheme, and adjacent ones never have the same provider.
- No provider is given a code point that it lacks.
- A grapheme that has a script or is an emoji goes to the first provider on its list that covers all of it, unless it starts with a bracket. If it isn't an emoji, its class is the script of its first character that has one.
- `uncovered` lists exactly the graphemes with no provider, in order, and nobody on their lists covers them.
- The runs are those that `split` gives for the graphemes, so its rules for neutral clusters and brackets hold too.

**Where the proofs stop**
- The `unicode` package says where a grapheme ends and what a character's script is. The proofs take its word for those.
- `split` is proved with `TextClass` as its class type. It runs the same code for yours, and is tested with two others.

## What's only tested or checked
- Which characters are brackets, and which pair with which. All 64 pairs are compared with Unicode's, and every other character is tested not to be a bracket.
- Which graphemes are emoji. Every character is tested alone, and every emoji with each selector and each skin tone that it can have.
- Which error `Catalog.new` gives, and the name in it.
- Speed. Tests on long input would time out on a quadratic search for brackets or neighbors. The benchmark is run by hand.
- An id that you pass to `name`, `covers` or `attracts_neutrals` is checked at run time when it's used, as an index is.

`split` and `split_text` are also compared with a slow model, on 40,000 and 10,000 random inputs.
