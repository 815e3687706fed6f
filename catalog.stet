// The providers, what each of them covers, and which of them each class of symbol prefers.
//
// A catalog answers two families of questions. Those about a provider's own ranges, `covers` and
// `first_choice`, count every symbol. Those about what a split allows let a provider lack ignorable
// symbols, and sometimes optional ones, and their names end in `_in_split`.

import ./coverage { Coverage, Range, Symbol }

// The ranges may be in any order, and may overlap.
//
// If `attracts_neutrals` is false, neutral clusters don't join the provider just for being next to
// it. That suits an emoji font, which has a space and digits that look wrong in ordinary text.
pub data Provider { name: Text, ranges: List<Range>, attracts_neutrals: Bool = true }

// A provider's position in the list that the catalog was made from.
pub type ProviderId = Size

// How well a provider has to cover a cluster. It may lack ignorable symbols either way, and
// optional ones if the fit is approximate.
pub type Fit = full | approximate

// Each Text is the name of the provider that's at fault.
pub type CatalogError =
  | repeated_provider(Text)
  | unknown_provider(Text)
  | backward_range(Text, Range)
  | backward_ignorable_range(Range)
  | backward_optional_range(Range)

CatalogError is Shown {
  fn text(self) -> Text {
    match self {
      :repeated_provider(name) => "two providers are named {name}"
      :unknown_provider(name) => "{name} is preferred, but no provider has that name"
      :backward_range(name, range) =>
        "{name} has a range that runs backward, from {range.first} to {range.last}"
      :backward_ignorable_range(range) =>
        "the ignorable set has a range that runs backward, from {range.first} to {range.last}"
      :backward_optional_range(range) =>
        "the optional set has a range that runs backward, from {range.first} to {range.last}"
    }
  }
}

// A class is whatever the caller sorts symbols by, such as a script or a language.
pub type Catalog<Class: Key + Owned> {
  names: List<Text>,
  coverages: List<Coverage>,
  attracting: List<Bool>,
  // Each of these lists already ends with the last resorts.
  preferences: Map<Class, List<ProviderId>>,
  last_resort: List<ProviderId>,
  ignorable: Coverage,
  optional: Coverage,
}
  claim @coverages.size == @names.size and @attracting.size == @names.size
  claim every id in @last_resort { id < @names.size }
  claim every _, list in @preferences {
    every id in list { id < @names.size }
  }

// `preferences` names each class's providers, best first. Those in `last_resort` are tried after
// them, and are the only ones for a class that has no list.
//
// In a split, every provider covers the `ignorable` symbols. A cluster does without its `optional`
// ones if none of its candidates covers all of it. A symbol that's in both sets is ignorable.
pub fn Catalog.new<Class: Key + Owned + Copy>(
  providers: [Provider],
  preferences: Map<Class, List<Text>>,
  last_resort: [Text] = [],
  ignorable: [Range] = [],
  optional: [Range] = [],
) -> Catalog<Class> fails CatalogError {
  claim never panics
  claim terminates

  claim succeeds
    == (is_valid(providers, preferences, last_resort)
      and run_forward(ignorable)
      and run_forward(optional))
  claim if succeeds {
    every id: ProviderId { result.has(id) == (id < providers.size) }
  }

  claim if succeeds {
    every id, provider in providers { result.name(id) == provider.name }
  }

  claim if succeeds {
    every id in 0..providers.size {
      every symbol: Symbol {
        result.includes(id, symbol) == coverage.is_in(providers[id].ranges, symbol)
      }
    }
  }

  claim if succeeds {
    every class: Class {
      are_named(providers, result.preferred(class), (preferences.get(class) else []) + last_resort)
    }
  }

  claim if succeeds {
    every id, provider in providers { result.attracts_neutrals(id) == provider.attracts_neutrals }
  }

  claim if succeeds {
    every symbol: Symbol {
      result.is_ignorable(symbol) == coverage.is_in(ignorable, symbol)
    }
  }

  claim if succeeds {
    every symbol: Symbol {
      result.is_optional(symbol)
        == (coverage.is_in(optional, symbol) and not coverage.is_in(ignorable, symbol))
    }
  }

  if first_backward(ignorable) is some(range) { fail :backward_ignorable_range(range) }
  if first_backward(optional) is some(range) { fail :backward_optional_range(range) }

  ids = ids_by_name(providers)
  last_ids = ids_of(last_resort, ids)
  var lists = Map<Class, List<ProviderId>>()
  for class, names in preferences {
    invariant every other: Class {
      lists.has(other) == (preferences.has(other) and not _rest.has(other))
    }

    invariant every done, list in lists {
      are_named(providers, list, preferences[done] + last_resort)
    }

    lists[class] = ids_of(names, ids) + last_ids
  }

  Catalog {
    names: providers.map(provider => provider.name),
    coverages: providers.map(provider => coverage_of(provider)),
    attracting: providers.map(provider => provider.attracts_neutrals),
    preferences: lists,
    last_resort: last_ids,
    ignorable: Coverage.of(ignorable),
    optional: Coverage.of(optional),
  }
}

fn ids_by_name(providers: [Provider]) -> Map<Text, ProviderId> fails CatalogError {
  claim succeeds == have_distinct_names(providers)
  claim if succeeds {
    every provider in providers { result.has(provider.name) }
  }

  claim if succeeds {
    every name, id in result { id < providers.size and providers[id].name == name }
  }

  var ids = Map<Text, ProviderId>()
  for id, provider in providers {
    invariant every name, earlier in ids { earlier < id and providers[earlier].name == name }

    if ids.has(provider.name) { fail :repeated_provider(provider.name) }
    ids[provider.name] = id
  }

  ids
}

fn ids_of(names: [Text], ids: Map<Text, ProviderId>) -> List<ProviderId> fails CatalogError {
  claim succeeds == every name in names { ids.has(name) }
  claim if succeeds {
    result.size == names.size and every i, id in result { ids.get(names[i]) == id }
  }

  names.map(name => ids.get(name) else fail CatalogError.unknown_provider(name))
}

fn coverage_of(provider: Provider) -> Coverage fails CatalogError {
  claim succeeds == run_forward(provider.ranges)
  claim if succeeds {
    every symbol: Symbol {
      result.includes(symbol) == coverage.is_in(provider.ranges, symbol)
    }
  }

  if first_backward(provider.ranges) is some(range) { fail :backward_range(provider.name, range) }

  Coverage.of(provider.ranges)
}

fn first_backward(ranges: [Range]) -> Range? {
  claim (result is none) == run_forward(ranges)

  ranges.first_where(range => range.first > range.last)
}

// The id has to be one of this catalog's.
pub fn Catalog.name(self, provider: ProviderId) -> Str { @names[provider] }

// The id has to be one of this catalog's.
pub fn Catalog.attracts_neutrals(self, provider: ProviderId) -> Bool { @attracting[provider] }

// Returns the providers that a class tries, in order, including the last resorts.
pub fn Catalog.preferred(self, class: Class) -> [ProviderId] {
  if @preferences.get(class) is some(list) { list[..] } else { @last_resort[..] }
}

// Questions about a provider's own ranges.

// Whether a provider's own ranges have every one of the symbols, even the ignorable ones. The id
// has to be one of this catalog's.
pub fn Catalog.covers(self, provider: ProviderId, symbols: [Symbol]) -> Bool {
  claim result == @includes_all(provider, symbols)

  symbols.all(symbol => @coverages[provider].has(symbol))
}

// Returns the first of a class's providers whose own ranges have every one of the symbols.
pub fn Catalog.first_choice(self, class: Class, symbols: [Symbol]) -> ProviderId? {
  claim @is_first_choice(result, class, symbols)

  for provider in @preferred(class) {
    if @covers(provider, symbols) { return provider }
  }

  none
}

// Questions about what a split allows. Each is named for the definition that it computes.

// Whether a split may give the symbols to a provider.
internal inline fn Catalog.suits_in_split(
  self,
  provider: ProviderId,
  symbols: [Symbol],
  fit: Fit,
) -> Bool {
  claim result == @suits(provider, symbols, fit)

  // `covers` is faster, so a caller who gives no sets doesn't pay for them.
  if fit is :full and @ignorable.is_empty() { return @covers(provider, symbols) }

  symbols.all(
    symbol => @coverages[provider].has(symbol)
      or @ignorable.has(symbol)
      or (fit is :approximate and @optional.has(symbol))
  )
}

// Returns the first of a class's providers that suits the symbols.
internal fn Catalog.first_suited_in_split(
  self,
  class: Class,
  symbols: [Symbol],
  fit: Fit,
) -> ProviderId? {
  claim @is_first_suited(result, class, symbols, fit)

  for provider in @preferred(class) {
    if @suits_in_split(provider, symbols, fit) { return provider }
  }

  none
}

// Whether a provider lacks one of the symbols that's optional.
internal fn Catalog.loses_optional_in_split(self, provider: ProviderId, symbols: [Symbol]) -> Bool {
  claim result == @loses_optional(provider, symbols)

  symbols.any(
    symbol => @optional.has(symbol)
      and not @ignorable.has(symbol)
      and not @coverages[provider].has(symbol)
  )
}

// Whether the symbols make a blank cluster.
internal fn Catalog.is_blank_in_split(self, symbols: [Symbol]) -> Bool {
  claim result == @is_blank(symbols)

  not symbols.is_empty() and symbols.all(symbol => @ignorable.has(symbol))
}

// These two only let a split skip work, and ask nothing about a provider.

internal fn Catalog.has_optional_set(self) -> Bool { not @optional.is_empty() }

// If none of the symbols is in the optional set, an approximate fit is the same as a full one.
internal fn Catalog.any_in_optional_set(self, symbols: [Symbol]) -> Bool {
  claim result or every symbol in symbols { not @is_optional(symbol) }

  @has_optional_set() and symbols.any(symbol => @optional.has(symbol))
}

// The claims are written in terms of these definitions.

pub spec fn Catalog.has(self, provider: ProviderId) -> Bool { provider < @names.size }

pub spec fn Catalog.has_all(self, choices: [ProviderId?]) -> Bool {
  every choice in choices {
    if choice is some(provider) { @has(provider) }
  }
}

// What a provider's own ranges have.

pub spec fn Catalog.includes(self, provider: ProviderId, symbol: Symbol) -> Bool {
  provider < @coverages.size and @coverages[provider].includes(symbol)
}

pub spec fn Catalog.includes_all(self, provider: ProviderId, symbols: [Symbol]) -> Bool {
  every symbol in symbols { @includes(provider, symbol) }
}

// Either `choice` is on the class's list and covers the symbols, and no earlier provider does, or
// it's none and no provider on the list does.
pub spec fn Catalog.is_first_choice(
  self,
  choice: ProviderId?,
  class: Class,
  symbols: [Symbol],
) -> Bool {
  list = @preferred(class)
  provider = choice else return every other in list { not @includes_all(other, symbols) }
  @includes_all(provider, symbols) and any rank in 0..list.size {
    list[rank] == provider and every better in 0..rank { not @includes_all(list[better], symbols) }
  }
}

// What a split allows.

pub spec fn Catalog.is_ignorable(self, symbol: Symbol) -> Bool { @ignorable.includes(symbol) }

pub spec fn Catalog.is_optional(self, symbol: Symbol) -> Bool {
  @optional.includes(symbol) and not @is_ignorable(symbol)
}

pub spec fn Catalog.is_blank(self, symbols: [Symbol]) -> Bool {
  symbols.size > 0 and every symbol in symbols { @is_ignorable(symbol) }
}

// The provider lacks only symbols that the fit can do without.
pub spec fn Catalog.suits(self, provider: ProviderId, symbols: [Symbol], fit: Fit) -> Bool {
  every symbol in symbols {
    @includes(provider, symbol)
      or @is_ignorable(symbol)
      or (fit is :approximate and @is_optional(symbol))
  }
}

pub spec fn Catalog.loses_optional(self, choice: ProviderId?, symbols: [Symbol]) -> Bool {
  choice is some(provider)
    and any symbol in symbols { @is_optional(symbol) and not @includes(provider, symbol) }
}

// This is like `is_first_choice`, but a provider only has to suit the symbols.
pub spec fn Catalog.is_first_suited(
  self,
  choice: ProviderId?,
  class: Class,
  symbols: [Symbol],
  fit: Fit,
) -> Bool {
  list = @preferred(class)
  provider = choice else return every other in list { not @suits(other, symbols, fit) }
  @suits(provider, symbols, fit) and any rank in 0..list.size {
    list[rank] == provider and every better in 0..rank { not @suits(list[better], symbols, fit) }
  }
}

// `choice` is the first on the class's list that fits in full. Only if there's no such provider is
// it the first that fits approximately.
pub spec fn Catalog.is_best_listed(
  self,
  choice: ProviderId?,
  class: Class,
  symbols: [Symbol],
) -> Bool {
  if @is_first_suited(none, class, symbols, :full) {
    @is_first_suited(choice, class, symbols, :approximate)
  } else {
    @is_first_suited(choice, class, symbols, :full)
  }
}

// What `Catalog.new` accepts and makes.

spec fn is_valid<Class: Key + Owned>(
  providers: [Provider],
  preferences: Map<Class, List<Text>>,
  last_resort: [Text],
) -> Bool {
  have_distinct_names(providers)
    and (every provider in providers { run_forward(provider.ranges) })
    and are_known(providers, last_resort)
    and every _, names in preferences { are_known(providers, names) }
}

spec fn have_distinct_names(providers: [Provider]) -> Bool {
  every i in 0..providers.size {
    every j in 0..i { providers[j].name != providers[i].name }
  }
}

spec fn run_forward(ranges: [Range]) -> Bool {
  every range in ranges { range.first <= range.last }
}

spec fn are_known(providers: [Provider], names: [Text]) -> Bool {
  every name in names {
    any provider in providers { provider.name == name }
  }
}

spec fn are_named(providers: [Provider], ids: [ProviderId], names: [Text]) -> Bool {
  ids.size == names.size
    and every i, id in ids { id < providers.size and providers[id].name == names[i] }
}
