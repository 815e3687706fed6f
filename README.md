# fallback
Mixed text may need several fonts, speech voices or encodings, since no single one handles every symbol. This Stet package calls each of those a *provider*. It splits text, or any other sequence, into *runs*, and gives each run to a preferred provider that covers it.

It never breaks up a *cluster*, such as a letter with its accents. It lets spaces and punctuation stay with the text around them, keeps paired brackets together where it can, and reports whatever nobody covers.

## Splitting text
Make a project, and add this package to it:
```sh
stet new fonts tool empty
cd fonts
stet add PATH/TO/THIS/FOLDER text/fallback
```
Save this as src/main.stet. It says which code points two fonts have, that Han characters prefer Mincho, and that anything may fall back on Serif and then Mincho.
```stet
import text/fallback { Catalog, Provider, Range }
import text/fallback/text { TextClass, ignorable, optional, split_text }

fn main() {
  ascii = Range { first: 0x20, last: 0x7e }
  providers = [
    Provider { name: "Serif", ranges: [ascii] },
    Provider { name: "Mincho", ranges: [ascii, Range { first: 0x3000, last: 0x9fff }] },
  ]

  var preferences = Map<TextClass, List<Text>>()
  preferences[:script(:han)] = ["Mincho"]
  last_resort: List<Text> = ["Serif", "Mincho"]
  fonts = Catalog.new(providers, preferences, last_resort, ignorable, optional)

  split = split_text(fonts, "Tokyo (葛\u{e0100}飾) ☃")
  for run in split.runs {
    font = if run.provider is some(id) { fonts.name(id) } else { "nobody" }
    Console.print("{font}: <{run.text}>")
  }

  for grapheme in split.uncovered { Console.print("uncovered at byte {grapheme.start}") }
  for grapheme in split.approximate { Console.print("approximate at byte {grapheme.start}") }
}
```
Then `stet run src/main.stet` prints:
```text
Serif: <Tokyo (>
Mincho: <葛󠄀飾>
Serif: <) >
nobody: <☃>
uncovered at byte 19
approximate at byte 7
```
Both parentheses stay in the font of the text around them. No font has ☃, so it's *uncovered*. Mincho has 葛 but not the code point after it, which picks a variant, so that character is *approximate*. The set `optional` has the code points that a character can do without in this way, and `ignorable` has those that no font needs, such as line breaks.

demo/main.stet is a longer example, which you can run from this package's folder with `stet run demo/main.stet -- 'Tokyo (東京)'`. It splits its arguments byte for byte as they were given, or a sample if there are none. If one isn't UTF-8, it prints no runs, gives the first such argument's position on standard error, and exits with 1.

## What's proved and what's only tested
Stet's compiler proves these for every input:
- The runs cover the input exactly and in order, with the right offsets. None is empty or splits a cluster, and adjacent ones never have the same provider.
- No provider is given a symbol that it lacks, unless that's ignorable or optional.
- Exactly the clusters that are uncovered or approximate are reported, in order.
- Each cluster gets the provider that the next section says. So an ordinary letter goes to the first preferred provider that covers all of it, if there is one.
- Making a catalog and splitting always end and never panic, unless memory runs out.

Which characters are brackets, can be emoji, or are in the two sets is only tested. So are the speed, the errors' contents and the demo. The proofs take the `unicode` package's word for scripts and for where a character ends, and are for the classes that text has. Classes of your own run the same code, and are only tested. The last section has the details.

## How a provider is chosen
A `Catalog` holds the providers and the preferences. Each cluster has a *class*, such as its script, and the class's *list* is its preferences, followed by `last_resort`. A cluster also has a *role*. A *strong* cluster, such as a letter, only uses its list. A *neutral* one, such as a space, and a pair of brackets first try their *neighbors*, which are the providers that the table below puts before their lists.

The providers that a cluster tries are its *candidates*, and it goes to the first of them that covers all of it. If none will do, it's uncovered, so name every provider in `last_resort` to have them all tried.

| Role | Candidates, in order |
|-|-|
| `:strong`, the default | Its list. |
| `:neutral` | The provider of the cluster just before it, of the next strong cluster, of the last strong cluster, and of the pair around it. Then its list. |
| `:open(kind)` and `:close(kind)`, as a pair | The provider of the cluster just before the pair, of the last strong cluster before it, and of the next one after it. Then that of the first and the last strong cluster inside, and of the pair around this one. Then the opening bracket's list, and the closing one's. Then the providers of the other strong clusters inside, in order. A candidate has to cover both. |

- The search for a strong neighbor passes over clusters that are uncovered. A provider with `attracts_neutrals: false` is passed over too, and only gets a neutral cluster through a list.
- The pair around a cluster is the innermost one, and its provider is that of its opening bracket.
- A closing bracket pairs with the latest open one of its kind, and any that were opened since then stay unpaired. A bracket is treated as neutral if it has no partner, or if no candidate covers both.

### Ignorable and optional symbols
A catalog has two sets of symbols, which are empty by default. In a split, every provider covers the *ignorable* ones, and nothing is reported if it lacks them. A symbol that's in both sets is ignorable. The catalog's `covers` and `first_choice` still answer from a provider's own ranges.

If none of a cluster's candidates covers all of it, it goes to the first of them that lacks only *optional* symbols, however many. It's then approximate, and is a neighbor like any other. A pair's candidates are tried for both brackets in full, then for both without their optional symbols, and only then are the brackets treated separately. The result's `approximate` lists each cluster whose provider lacks one of that cluster's own optional symbols.

### Blank clusters
A cluster is *blank* if it has at least one symbol, and all are ignorable. Whatever its role, it isn't strong, isn't paired and is nobody's neighbor, so the table above applies as if it weren't there. It gets the first of these that exists, even one that doesn't attract neutrals, and is otherwise uncovered:
1. The provider of the cluster just before it.
2. The provider of the next cluster that isn't blank. If that one is uncovered, it doesn't look further.
3. The first provider on its list.

## How text is classified
In `split_text`, the symbols are code points, and the clusters are *graphemes*, which are characters as a person sees them. Each one's class is its script or `:emoji`. Those with no script, such as spaces, digits and punctuation, are neutral, and their class is `:script(:common)`. Each run and each reported grapheme has its byte offset.

### The ready-made sets
Fonts often leave out line breaks, joiners and variation selectors, so give the catalog both of these sets. You can extend either, as in `ignorable + [Range { first: 0, last: 8 }]`, or leave it out. With neither, every code point has to be covered.

| Set | Code points |
|-|-|
| `optional` | Those that pick a variant: U+180B–180D, U+180F, U+FE00–FE0D, U+E0020–E007F and U+E0100–E01EF. |
| `ignorable` | Unicode's other default ignorable code points, and U+0009–000D, U+0085, U+2028 and U+2029. |

### Emoji
A grapheme is an emoji if its first character *can be one* (it has Unicode's Emoji property), it has no U+FE0E, and it has one of these:
- A character that's an emoji by default, such as 😀 or a skin tone.
- U+FE0F.
- U+200D directly followed by a character that can be one, as in 🏳 U+200D ⚧.

The two selectors count here though they're ignorable.

Give an emoji font `attracts_neutrals: false`, or it will take the spaces and digits that follow an emoji. Put it at the end of `last_resort` too, since a picture that's text by default, such as 🕵, isn't of the class `:emoji` by itself.

### Pairing quotation marks
Quotation marks are neutral, so in `打开“a.txt”。` the opening one gets the font of 开 and the closing one that of `a.txt`. Ask for them to be paired, as the demo does:
```stet
split = split_text(fonts, "打开“a.txt”。", pair_quotes: true)
```
With the demo's fonts, which cover the marks, the runs are Mincho `打开“`, Serif `a.txt` and Mincho `”。`.

“ and ” (U+201C and U+201D) are then brackets of one kind, and ‘ and ’ (U+2018 and U+2019) of another. A grapheme is such a mark if its first code point is one, and it follows all the rules for brackets above. Straight quotes, guillemets and other marks don't change. The option is off by default, since languages such as German use these marks differently.

’ is also the apostrophe. If the nearest graphemes on both sides that aren't blank are of the Latin script, as in `it’s`, it closes nothing and is treated as it is without the option. Any other ’ is a closing mark.

## Your own symbols, classes and clusters
`split` works on any sequence. A symbol is any u32. A class is any type that can be a Map's key and owns its data, such as an integer, `Text`, or a variant, a tuple or a record of those.
```stet
import text/fallback { Catalog, Cluster, Provider, Range, Symbol }

type Language = english | french

fn main() {
  providers = [
    Provider { name: "Ann", ranges: [Range { first: 0, last: 9 }] },
    Provider { name: "Luc", ranges: [Range { first: 0, last: 19 }] },
  ]

  var preferences = Map<Language, List<Text>>()
  preferences[:english] = ["Ann", "Luc"]
  preferences[:french] = ["Luc"]
  voices = Catalog.new(providers, preferences)

  sounds: List<Symbol> = [1, 2, 0, 3, 15, 99]
  clusters: List<Cluster<Language>> = [
    Cluster { symbols: sounds[0..2], class: :english },
    Cluster { symbols: sounds[2..3], class: :french, role: :neutral },  // A pause.
    Cluster { symbols: sounds[3..5], class: :english },  // Ann can't say 15.
    Cluster { symbols: sounds[5..6], class: :french },
  ]

  split = fallback.split(voices, clusters)
  for run in split.runs {
    if run.provider is some(id) { Console.print("{voices.name(id)}: {run.start}..{run.end}") }
  }

  Console.print("uncovered: {split.uncovered}")
}
```
```text
Ann: 0..2
Luc: 2..3
uncovered: [3]
```
A run is `clusters[run.start..run.end]`, and its provider is a position in `providers`. Uncovered clusters form runs whose provider is none. `Catalog.new` fails on a repeated name, an unknown name or a range that runs backward.

## Limits
### In any sequence
- **A neutral cluster or a bracket doesn't follow a later one,** apart from the pair around it. So in `OK！「OK」東`, the brackets can get the font of 東 while `！` stays uncovered, and a closing bracket can get a provider that its opening one didn't. Naming every provider in `last_resort` avoids both.
- **A blank cluster is nobody's neighbor,** so a neutral one after it can stay uncovered though the blank one's provider covers it. If a text is just an Arabic letter mark (U+061C) and an Arabic comma, the mark gets the first font on the Arabic list, and the comma is uncovered unless a font on its own list has it. Naming every provider in `last_resort` avoids that too.
- **A class can't borrow,** as `Str`, a slice or a record that holds either does. Use `Text` for a class that's a name.

### In text
- **Brackets and quotation marks pair across lines and paragraphs,** so one that's left open, as in `:(`, can spoil a later pair. Split each paragraph by itself to confine the harm.
- **Text isn't normalized.** A font that has é but not U+0301 doesn't cover `e` with U+0301. To compose such letters, call `unicode.nfc` first. The offsets are then into its result.
- **The Arabic tatweel (U+0640) is neutral.** After a Latin word it can get that word's font, and not that of the letters that it joins. To avoid that, leave it out of the ranges of the fonts that you don't use for Arabic.
- **Digits and punctuation stay in a font that was only brought in for one sign,** as `14` stays in the font of 〜 in `Room 12〜14`. If a font is only for signs, give it `attracts_neutrals: false`. If it's for text too, add it again under another name with that setting, and list that for `:script(:common)`, after your main font. That helps unless the sign gets the font from a neighbor.

### With `pair_quotes`
- **An apostrophe that isn't between two Latin graphemes ends a quotation early.** In `‘dogs’ tails’`, ‘ pairs with the first ’, and the last has no partner.
- **A ’ at the end of a line can leave a quotation open,** which can spoil a later pair. Blank graphemes are passed over, since they never change another's provider. So `it’s` keeps its apostrophe if it has a soft hyphen, but a ’ that ends a line after a Latin letter doesn't close if the next line starts with one. The same goes for a tab.
- **A ‘ that's used as a letter opens a quotation,** and that can break a pair of parentheses. In `Hawai‘i (dogs’ 東)` it pairs with the apostrophe, so `(` and `)` can get different fonts. Write the letter as ʻ (U+02BB), or leave the option off.

### Speed
The time is linear in the input, times the number of providers that are tried, with or without `pair_quotes`. In bench/main.stet, a million characters of mixed text take about 0.1 s and 120 MB, and a million line breaks take less. They take about 6 s if each has to try 200 fonts of 1,000 ranges. An approximate cluster tries its candidates twice.

## The proofs and tests in detail
Here, the *best* of some providers is the first that covers all of a cluster, or else the first that lacks only optional symbols. A neighbor, or a strong cluster inside a pair, only counts if its provider attracts neutrals.

### Proved
`Catalog.new` fails exactly when two providers share a name, a list has an unknown name or a range runs backward. A catalog has exactly the providers, the coverage, the lists and the two sets that it was given.

In `split`, nobody on an uncovered cluster's list covers it, even without its optional symbols. A blank cluster gets its provider by the three steps above, and adding or removing blank clusters never changes the provider of one that isn't blank. These hold for the clusters that aren't blank:
- A strong cluster goes to the best provider on its list. It's never approximate if one on its list covers all of it.
- A neutral cluster or a pair of brackets goes to the best of its candidates in the table above.
- A `:neutral` cluster stays in the run before it, if that run isn't all blank, and its provider covers all of the cluster and attracts neutrals.
- A neutral cluster or a bracket only gets a provider from its list, its partner's list, a neighbor or a strong cluster inside its pair.
- If a neighbor covers all of a neutral cluster or a pair, then a neighbor gets it.
- The pairs of brackets are exactly those described above, and they never cross.
- A pair gets one provider if any of its candidates covers both brackets, or lacks only their optional symbols.

In `split_text`, the runs are those that `split` gives for the graphemes, so all of those rules hold there, along with these:
- A grapheme that has a script or is an emoji goes to the best provider on its list, unless it's blank or starts with a bracket. With `pair_quotes`, “ ” ‘ and ’ count as brackets here.
- A grapheme's class is `:emoji` exactly when the rule under "Emoji" says so. Otherwise it's the script of its first character that has one.

With `pair_quotes`, these hold as well:
- The four marks are brackets as "Pairing quotation marks" says, unless they're blank or apostrophes. Apostrophes, and graphemes that start with none of the four, keep their roles.
- The runs are those that `split` gives for those roles. So two marks that pair up get one provider whenever a pair of brackets would, though they may not be the two that the writer meant.
- Adding or removing blank graphemes still never changes the provider of one that isn't blank, so long as the other graphemes stay the same.

### Only tested or checked
- All 64 pairs of brackets are compared with Unicode's, and every other character is tested not to be a bracket without `pair_quotes`.
- To check which characters can be emoji, and which are by default, every character is tested alone, every emoji with each selector and each skin tone that it can have, and every two that U+200D joins into one grapheme.
- Every code point in the ready-made sets is compared with the ranges above and with Unicode's property.
- Tests check which error `Catalog.new` gives, and the name or the set in it.
- Tests run the examples of text under "Limits", and what a caller can do about each.
- Tests check that the demo's runs spell out its arguments, and that it refuses those that aren't UTF-8.
- Tests on long input would time out on a quadratic search for brackets, for neighbors or past blank clusters. The benchmark is run by hand.
- An id that you pass to `name`, `covers` or `attracts_neutrals` is checked at run time when it's used, as an index is.

`split` and `split_text` are also compared with a slow model, on 40,000 and 10,000 random inputs with neither set, and on 20,000 and 10,000 with the sets. Another 10,000 texts that are full of quotation marks are compared with and without `pair_quotes`.
