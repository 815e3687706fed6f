// Worked examples of each rule of `split`. They use only what a caller can.

import fallback { Catalog, Cluster, Provider, Range, Run, Symbol }
import ./helpers { only, range }

type Class = lower | upper | other

// A provider that covers each character of `symbols`.
fn provider(name: Str, symbols: Str) -> Provider {
  Provider { name, ranges: symbols.bytes.map(byte => only(byte)) }
}

fn catalog() -> Catalog<Class> {
  providers = [
    provider("L", "abc~ ,()/\{"),
    provider("U", "ABCa ;()[]"),
    provider("W", "abcdABCD~^ !"),
    provider("S", " ,;*/%}"),
    Provider { ..provider("E", "e ,()"), attracts_neutrals: false },
  ]

  var preferences = Map<Class, List<Text>>()
  preferences[:lower] = ["L", "W", "E"]
  preferences[:upper] = ["U", "W"]
  preferences[:other] = ["S"]
  Catalog.new(providers, preferences) catch e { panic("{e}") }
}

// Each character is a cluster, except that ~ and ^ are accents on the one before.
fn clusters_of(symbols: [Symbol]) -> List<Cluster<Class>> {
  var clusters = List<Cluster<Class>>(), start = 0
  for end in 1..=symbols.size {
    if end < symbols.size and u8(symbols[end]) is '~' | '^' { continue }
    clusters.push(cluster_of(symbols[start..end]))
    start = end
  }

  clusters
}

// Besides the usual brackets, / opens a pair that % closes.
fn cluster_of(symbols: [Symbol]) -> Cluster<Class> {
  match u8(symbols[0]) {
    'a'..='z' => Cluster { symbols, class: :lower }
    'A'..='Z' => Cluster { symbols, class: :upper }
    '(' | '[' | '{' | '/' => Cluster { symbols, class: :other, role: :open(symbols[0]) }
    ')' => Cluster { symbols, class: :other, role: :close('(') }
    ']' => Cluster { symbols, class: :other, role: :close('[') }
    '}' => Cluster { symbols, class: :other, role: :close('{') }
    '%' => Cluster { symbols, class: :other, role: :close('/') }
    else => Cluster { symbols, class: :other, role: :neutral }
  }
}

fn symbols_of(text: Str) -> List<Symbol> { text.bytes.map(byte => Symbol(byte)) }

// Writes each run as its provider's name and then its text, with ? for no provider.
fn runs_in(text: Str) -> Text {
  providers = catalog()
  symbols = symbols_of(text)
  clusters = clusters_of(symbols)
  var out = ""
  for run in fallback.split(providers, clusters).runs {
    out.add(if run.provider is some(id) { providers.name(id) } else { "?" })
    out.add("<")
    for cluster in clusters[run.start..run.end] {
      for symbol in cluster.symbols { out.push_char(Char(u8(symbol))) }
    }

    out.add(">")
  }

  out
}

test "an empty sequence has no runs" { expect runs_in("") == "" }

test "each class has its own first choice" { expect runs_in("abABa") == "L<ab>U<AB>L<a>" }

test "a fallback is used no longer than it's needed" { expect runs_in("adDa") == "L<a>W<dD>L<a>" }

test "a cluster goes whole to a provider that has its accents too" {
  expect runs_in("a~b^A~") == "L<a~>W<b^A~>"
}

test "what nobody covers is in a run, and is listed cluster by cluster" {
  symbols = symbols_of("a~xy^bz")
  result = fallback.split(catalog(), clusters_of(symbols))
  expect result.uncovered == [1, 2, 4]
  expect result.runs == [
    Run { start: 0, end: 1, provider: 0 },
    Run { start: 1, end: 3, provider: none },
    Run { start: 3, end: 4, provider: 0 },
    Run { start: 4, end: 5, provider: none },
  ]
}

test "a neutral cluster stays with the text before it" {
  expect runs_in("ab  AB ") == "L<ab  >U<AB >"
}

test "a neutral cluster joins the text after it if it can't stay" {
  expect runs_in("  AB") == "U<  AB>"
  expect runs_in("a ; A") == "L<a >U<; A>"
  expect runs_in("ax A") == "L<a>?<x>U< A>"
}

test "a neutral cluster looks past what nobody covers" {
  expect runs_in("ax,x") == "L<a>?<x>L<,>?<x>"
  expect runs_in(";xA") == "U<;>?<x>U<A>"
}

test "a neutral cluster uses its own list only if its neighbors don't cover it" {
  expect runs_in("a*a") == "L<a>S<*>L<a>"
  expect runs_in(" ,") == "S< ,>"
}

test "a neighbor takes a neutral cluster that's on no list" {
  expect runs_in("d!") == "W<d!>"
  expect runs_in("a!") == "L<a>?<!>"
}

test "a neutral cluster's accent has to be covered too" { expect runs_in("A ~a") == "U<A>L< ~a>" }

test "brackets belong to the text around them" {
  expect runs_in("a (AB) a") == "L<a (>U<AB>L<) a>"
  expect runs_in("(AB) a") == "L<(>U<AB>L<) a>"
  expect runs_in("a(A)(B)") == "L<a(>U<A>L<)(>U<B>L<)>"
}

test "nested pairs each keep their own provider" {
  expect runs_in("a(A(b)B)c") == "L<a(>U<A(>L<b>U<)B>L<)c>"
}

test "what the text in a pair doesn't cover stays with the brackets around it" {
  expect runs_in("A(b;)b") == "U<A(>L<b>U<;)>L<b>"
  expect runs_in("A(b]])b") == "U<A(>L<b>U<]])>L<b>"
  expect runs_in("A(b)(b;b)") == "U<A(>L<b>U<)(>L<b>U<;>L<b>U<)>"
  expect runs_in("A(b[b])b") == "U<A(>L<b>U<[>L<b>U<])>L<b>"
  expect runs_in("A(b)b;b") == "U<A(>L<b>U<)>L<b>S<;>L<b>"
}

test "brackets go with the text inside if the text around can't take them" {
  expect runs_in("a[A]a") == "L<a>U<[A]>L<a>"
  expect runs_in("a[bA]a") == "L<a>U<[>L<b>U<A]>L<a>"
  expect runs_in("(A)") == "U<(A)>"
}

test "any text inside a pair can keep it together" {
  expect runs_in("a[b[Ab]]a") == "L<a>U<[>L<b>U<[A>L<b>U<]]>L<a>"
  expect runs_in("a[bAb]a") == "L<a>U<[>L<b>U<A>L<b>U<]>L<a>"
  expect runs_in("Aa[b]aA") == "U<A>L<a>?<[>L<b>?<]>L<a>U<A>"
}

// At this depth, reading through the text inside each pair would run out of time.
test "nested pairs find the one provider inside that covers them" {
  depth = 100_000
  expect runs_in("[b".repeat(depth) + "A" + "b]".repeat(depth))
    == "U<[>L<b>".repeat(depth) + "U<A>" + "L<b>U<]>".repeat(depth)
}

test "a pair leaves a neighbor that covers only one of its brackets" {
  expect runs_in("a/b%c") == "L<a>S</>L<b>S<%>L<c>"
}

test "a pair that nobody covers whole is split, and not lost" {
  expect runs_in("a\{b}c") == "L<a\{b>S<}>L<c>"
}

test "an unpaired bracket is like any other neutral cluster" {
  expect runs_in("a(AB") == "L<a(>U<AB>"
  expect runs_in("aAB)a") == "L<a>U<AB)>L<a>"
}

test "neutral clusters pass over a provider that doesn't attract them" {
  expect runs_in("ae, e") == "L<a>E<e>L<, >E<e>"
  expect runs_in("e (e) A") == "E<e>U< (>E<e>U<) A>"
  expect runs_in("e e") == "E<e>S< >E<e>"
}

test "a class can be a name, as a Text" {
  ranges: List<Range> = [range(0, 9)]
  providers = [Provider { name: "Ann", ranges }, Provider { name: "Luc", ranges }]
  var preferences = Map<Text, List<Text>>()
  preferences["fr"] = ["Luc"]
  voices = Catalog.new(providers, preferences, ["Ann"])

  symbols: List<Symbol> = [1]
  sounds: List<Cluster<Text>> = [Cluster { symbols, class: "fr" }, Cluster { symbols, class: "en" }]
  expect fallback.split(voices, sounds).runs.map(run => run.provider) == [1, 0]
}

test "a provider may have no ranges, a list may repeat a name, and a cluster may be empty" {
  providers = [Provider { name: "A", ranges: [] }, Provider { name: "B", ranges: [range(1, 3)] }]
  var preferences = Map<Class, List<Text>>()
  preferences[:lower] = ["A", "A", "B"]

  symbols: List<Symbol> = [1, 4]
  clusters: List<Cluster<Class>> = [
    Cluster { symbols: symbols[..1], class: :lower },
    Cluster { symbols: [], class: :lower },
    Cluster { symbols: symbols[1..], class: :lower },
  ]

  result = fallback.split(Catalog.new(providers, preferences), clusters)
  expect result.runs == [
    Run { start: 0, end: 1, provider: 1 },
    Run { start: 1, end: 2, provider: 0 },
    Run { start: 2, end: 3, provider: none },
  ]
  expect result.uncovered == [2] and result.approximate == []
}
