// Picks fonts for each of its arguments, or for a sample if there are none.

import fallback { Catalog, Provider, Range }
import fallback/text { TextClass, ignorable, optional, split_text }

const sample = "Tokyo (東京, 葛\u{e0100}飾) says 「Привет!」 and “駅” 👩\u{200d}🔬 42 שלום"

fn providers() -> List<Provider> {
  ascii = Range { first: 0x20, last: 0x7e }
  accented = Range { first: 0xa0, last: 0x36f }
  cyrillic = Range { first: 0x400, last: 0x4ff }
  quotes = Range { first: 0x2018, last: 0x201d }
  japanese = Range { first: 0x3000, last: 0x9fff }
  pictures = Range { first: 0x1f1e6, last: 0x1faff }
  [
    Provider { name: "Serif", ranges: [ascii, accented, quotes] },
    Provider { name: "Sans", ranges: [ascii, accented, cyrillic, quotes] },
    Provider { name: "Mincho", ranges: [ascii, cyrillic, quotes, japanese] },
    Provider { name: "Emoji", ranges: [ascii, pictures], attracts_neutrals: false },
  ]
}

fn fonts() -> Catalog<TextClass> {
  var preferences = Map<TextClass, List<Text>>()
  preferences[:script(:cyrillic)] = ["Sans"]
  preferences[:script(:han)] = ["Mincho"]
  preferences[:emoji] = ["Emoji"]

  // Emoji is a last resort too, for pictures such as 🕵 that are text by default.
  Catalog.new(
    providers(),
    preferences,
    last_resort: ["Serif", "Sans", "Mincho", "Emoji"],
    ignorable: ignorable,
    optional: optional,
  )
}

fn print_runs(catalog: Catalog<TextClass>, text: Str) {
  split = split_text(catalog, text, pair_quotes: true)
  for run in split.runs {
    font = if run.provider is some(id) { catalog.name(id) } else { "(none)" }
    Console.print("{font.pad_end(7)}\"{run.text}\"")
  }

  for grapheme in split.uncovered {
    Console.print("No font has {grapheme.text}, at byte {grapheme.start}")
  }

  for grapheme in split.approximate {
    Console.print("The font for {grapheme.text}, at byte {grapheme.start}, is approximate")
  }
}

fn main() -> u8 {
  // An argument's own text has escapes for stray bytes and for some private-use characters, so this
  // starts from its exact bytes. They're all checked before anything is printed.
  var texts = List<Text>()
  for at, argument in Env.args() {
    text = argument.exact_bytes().into_text() else {
      Log.line("argument {at + 1} isn't UTF-8")
      return 1
    }

    texts.push(text)
  }

  catalog = fonts()
  if texts.is_empty() { print_runs(catalog, sample) }
  for text in texts { print_runs(catalog, text) }
  0
}
