// Works out the class and role of a character as a person sees it, from Unicode's tables.

import unicode { Script }
import ./cluster { Role }
import ./coverage { Coverage, Range, Symbol }

// Spaces, digits, punctuation and most signs are `:script(:common)`.
pub type TextClass = script(Script) | emoji

const joiner: Char = '\u{200d}'
const text_selector: Char = '\u{fe0e}'
const emoji_selector: Char = '\u{fe0f}'
const may_be_emoji = having("Emoji")
const emoji_by_default = having("Emoji_Presentation")

// The pairs in Unicode's BidiBrackets.txt. Quotation marks aren't among them, since which one opens
// depends on the language.
const bracket_pairs: List<(Symbol, Symbol)> = [
  (0x0028, 0x0029),
  (0x005b, 0x005d),
  (0x007b, 0x007d),
  (0x0f3a, 0x0f3b),
  (0x0f3c, 0x0f3d),
  (0x169b, 0x169c),
  (0x2045, 0x2046),
  (0x207d, 0x207e),
  (0x208d, 0x208e),
  (0x2308, 0x2309),
  (0x230a, 0x230b),
  (0x2329, 0x232a),
  (0x2768, 0x2769),
  (0x276a, 0x276b),
  (0x276c, 0x276d),
  (0x276e, 0x276f),
  (0x2770, 0x2771),
  (0x2772, 0x2773),
  (0x2774, 0x2775),
  (0x27c5, 0x27c6),
  (0x27e6, 0x27e7),
  (0x27e8, 0x27e9),
  (0x27ea, 0x27eb),
  (0x27ec, 0x27ed),
  (0x27ee, 0x27ef),
  (0x2983, 0x2984),
  (0x2985, 0x2986),
  (0x2987, 0x2988),
  (0x2989, 0x298a),
  (0x298b, 0x298c),
  (0x298d, 0x2990),
  (0x298f, 0x298e),
  (0x2991, 0x2992),
  (0x2993, 0x2994),
  (0x2995, 0x2996),
  (0x2997, 0x2998),
  (0x29d8, 0x29d9),
  (0x29da, 0x29db),
  (0x29fc, 0x29fd),
  (0x2e22, 0x2e23),
  (0x2e24, 0x2e25),
  (0x2e26, 0x2e27),
  (0x2e28, 0x2e29),
  (0x2e55, 0x2e56),
  (0x2e57, 0x2e58),
  (0x2e59, 0x2e5a),
  (0x2e5b, 0x2e5c),
  (0x3008, 0x3009),
  (0x300a, 0x300b),
  (0x300c, 0x300d),
  (0x300e, 0x300f),
  (0x3010, 0x3011),
  (0x3014, 0x3015),
  (0x3016, 0x3017),
  (0x3018, 0x3019),
  (0x301a, 0x301b),
  (0xfe59, 0xfe5a),
  (0xfe5b, 0xfe5c),
  (0xfe5d, 0xfe5e),
  (0xff08, 0xff09),
  (0xff3b, 0xff3d),
  (0xff5b, 0xff5d),
  (0xff5f, 0xff60),
  (0xff62, 0xff63),
]

const bracket_roles = roles_of(bracket_pairs)

// The grapheme's first character that has a script decides, so a vowel sign that's shown on a space
// or a dotted circle goes with its own script.
pub fn class_of(grapheme: Str) -> TextClass {
  claim (result is :emoji) == is_emoji(grapheme)
  claim if result is :script(found) { found == first_script(grapheme.chars.remaining()) }

  if is_emoji(grapheme) { return :emoji }
  for c in grapheme.chars {
    invariant first_script(_rest.chars.remaining()) == first_script(grapheme.chars.remaining())

    script = unicode.script(c)
    if script is not :common | :inherited { return :script(script) }
  }

  :script(:common)
}

pub fn role_of(first: Symbol, class: TextClass) -> Role {
  // Brackets aside, nothing that has a script or is an emoji can lose its first choice.
  claim if not is_bracket(first) {
    (result is :strong) == (class != :script(:common)) and result is :strong | :neutral
  }

  if bracket_roles.get(first) is some(role) { return role }
  if class == :script(:common) { :neutral } else { :strong }
}

// Whether the grapheme is meant to be drawn as an emoji, and not as text, as a bare © or 1 is.
fn is_emoji(grapheme: Str) -> Bool {
  spec chars = grapheme.chars.remaining()
  claim result
    == (chars.first() is some(first)
      and may_be_emoji.has(symbol_of(first))
      and not chars.has(text_selector)
      and (asks_for_picture(chars) or joins_a_picture(chars)))

  first = grapheme.chars.first() else return false
  if not may_be_emoji.has(symbol_of(first)) { return false }

  var is_picture = false, follows_joiner = false
  for c in grapheme.chars {
    spec seen = chars[..chars.size - _rest.chars.remaining().size]

    invariant chars == seen + _rest.chars.remaining()
    invariant not seen.has(text_selector)
    invariant follows_joiner == (seen.last() == joiner)
    invariant is_picture == (asks_for_picture(seen) or joins_a_picture(seen))

    if c == text_selector { return false }
    if c == emoji_selector or emoji_by_default.has(symbol_of(c)) { is_picture = true }
    if follows_joiner and may_be_emoji.has(symbol_of(c)) { is_picture = true }
    follows_joiner = c == joiner
  }

  is_picture
}

pub fn symbol_of(c: Char) -> Symbol { Symbol(Int(c)) }

fn having(property: Str) -> Coverage {
  ends = unicode.property_ranges(property) else panic("Unicode has this property")
  Coverage.of(List.filled_by(ends.size / 2, i => Range {
    first: Symbol(ends[2 * i]),
    last: Symbol(ends[2 * i + 1]),
  }))
}

fn roles_of(pairs: [(Symbol, Symbol)]) -> Map<Symbol, Role> {
  var roles = Map<Symbol, Role>()
  for (opener, closer) in pairs {
    // U+2329 and U+232A are canonically equivalent to U+3008 and U+3009, so they pair with those
    // too.
    kind = if opener == 0x2329 { 0x3008 } else { opener }
    roles[opener] = :open(kind)
    roles[closer] = :close(kind)
  }

  roles
}

// The claims are written in terms of these definitions.

spec fn first_script(chars: [Char]) -> Script {
  first = chars.first() else return :common
  if unicode.script(first) is :common | :inherited {
    first_script(chars[1..])
  } else {
    unicode.script(first)
  }
}

// Skin tones are among the characters that are emoji by default.
spec fn asks_for_picture(chars: [Char]) -> Bool {
  any c in chars { c == emoji_selector or emoji_by_default.has(symbol_of(c)) }
}

spec fn joins_a_picture(chars: [Char]) -> Bool {
  any i in 1..chars.size {
    chars[i - 1] == joiner and may_be_emoji.has(symbol_of(chars[i]))
  }
}

pub spec fn is_bracket(symbol: Symbol) -> Bool { bracket_roles.has(symbol) }
