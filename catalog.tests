type Class = letter | digit | other

fn provider(name: Str, first: Symbol, last: Symbol) -> Provider {
  Provider { name, ranges: [Range { first, last }] }
}

fn providers() -> List<Provider> {
  [provider("low", 0, 5), provider("high", 5, 9), provider("wide", 0, 20)]
}

fn prefer(names: [Text]) -> Map<Class, List<Text>> { Map.of_pairs([(Class.letter, copy names)]) }

test "the first preferred provider that has all the symbols is chosen" {
  catalog = Catalog.new(providers(), prefer(["high", "low", "wide"]))
  expect catalog.first_choice(:letter, [5]) == 1
  expect catalog.first_choice(:letter, [5, 4]) == 0
  expect catalog.first_choice(:letter, [4, 6]) == 2
  expect catalog.first_choice(:letter, [4, 21]) is none
  expect catalog.name(1) == "high"
}

test "a provider that isn't on the list isn't chosen" {
  catalog = Catalog.new(providers(), prefer(["low"]))
  expect catalog.first_choice(:letter, [9]) is none
  expect catalog.first_choice(:digit, [0]) is none
}

test "last resorts come after a class's own list" {
  catalog = Catalog.new(providers(), prefer(["high"]), last_resort: ["wide", "low"])
  expect catalog.preferred(:letter) == [1, 2, 0]
  expect catalog.preferred(:digit) == [2, 0]
}

test "a misspelled name is refused" {
  expect Catalog.new(providers(), prefer(["low", "hihg"])) fails :unknown_provider("hihg")
  expect Catalog.new(providers(), prefer([]), ["wdie"]) fails :unknown_provider("wdie")
}

test "two providers can't share a name" {
  twins = providers() + [provider("low", 1, 2)]
  expect Catalog.new(twins, prefer([])) fails :repeated_provider("low")
}

test "the error's text has the name that's repeated or unknown" {
  named = [Provider { name: "A", ranges: [] }, provider("B", 1, 3)]
  expect error_text(named + [provider("A", 1, 3)], []) == "two providers are named A"
  expect error_text(named, ["Z"]) == "Z is preferred, but no provider has that name"
}

fn error_text(named: [Provider], last_resort: [Text]) -> Text? {
  _ = Catalog.new(named, prefer(["A", "A", "B"]), last_resort) catch e { return "{e}" }
  none
}

test "a backward range is refused" {
  backward = Range { first: 2, last: 1 }
  expect Catalog.new([provider("odd", 2, 1)], prefer([])) fails :backward_range("odd", backward)
  expect "{CatalogError.backward_range("odd", backward)}"
    == "odd has a range that runs backward, from 2 to 1"
}

test "a backward range in either set is refused, and the error says which" {
  backward = Range { first: 9, last: 8 }
  good = [Range { first: 8, last: 8 }]
  bad = [good[0], backward]
  expect Catalog.new(
    providers(),
    prefer([]),
    ignorable: bad,
    optional: good,
  ) fails :backward_ignorable_range(backward)
  expect Catalog.new(
    providers(),
    prefer([]),
    ignorable: good,
    optional: bad,
  ) fails :backward_optional_range(backward)
  expect "{CatalogError.backward_ignorable_range(backward)}"
    == "the ignorable set has a range that runs backward, from 9 to 8"
  expect "{CatalogError.backward_optional_range(backward)}"
    == "the optional set has a range that runs backward, from 9 to 8"
}

test "the catalog answers from a provider's own ranges, whatever is in the sets" {
  catalog = Catalog.new(
    providers(),
    prefer(["low", "high"]),
    ignorable: [Range { first: 8, last: 8 }],
    optional: [Range { first: 9, last: 9 }],
  )
  symbol: Symbol = each(8, 9)
  expect not catalog.covers(0, [5, symbol])
  expect catalog.first_choice(:letter, [5, symbol]) == 1
}
