// A slow model of README.md's rules, which shares no code with the package. split_model.tests and
// text_model.tests compare the package with it.

import fallback { Catalog, Provider, Range, Role, Run, Split, Symbol }

pub data Piece { symbols: List<Symbol>, class: Int, role: Role }

// A class is a position in `lists`. One that is past the end has no list of its own.
pub data World {
  providers: List<Provider>,
  lists: List<List<Size>>,
  last_resort: List<Size>,
  pieces: List<Piece>,
  ignorable: List<Range> = [],
  optional: List<Range> = [],
}

// The catalog that a world describes. `classes` has the class that each of its lists is for.
pub fn catalog_of<Class: Key + Owned + Copy>(world: World, classes: [Class]) -> Catalog<Class> {
  var preferences = Map<Class, List<Text>>()
  for i, list in world.lists { preferences[classes[i]] = list.map(id => "{id}") }
  Catalog.new(
    world.providers,
    preferences,
    world.last_resort.map(id => "{id}"),
    world.ignorable,
    world.optional,
  )
}

pub fn World.expected(self) -> Split {
  var chosen = List<Size?>(), promised = Map<Int, Size>()
  for at, piece in @pieces {
    if @is_blank(at) {
      chosen.push(none)  // It gets its provider below.
      continue
    }

    previous = if @last_not_blank(at) is some(last) { @if_attracting(chosen[last]) } else { none }
    if piece.role is :strong {
      chosen.push(@best_of(@preferred(at), [at]))
      continue
    }

    outer = if @opener_around(at) is some(opener) { @if_attracting(chosen[opener]) } else { none }
    if @closer_of(at) is some(closer) {
      around = known([previous, @strong_before(at), @strong_after(closer)])
      inside = known([@strong_after(at), @strong_before(closer)])
      candidates = around
        + inside
        + known([outer])
        + @preferred(at)
        + @preferred(closer)
        + @strong_between(at, closer)
      if @best_of(candidates, [at, closer]) is some(id) {
        promised[at] = id
        promised[closer] = id
      }
    }

    neighbors = known([previous, @strong_after(at), @strong_before(at), outer])
    chosen.push(promised.get(at) else @best_of(neighbors + @preferred(at), [at]))
  }

  for at in 0..chosen.size {
    if not @is_blank(at) { continue }
    before = if at > 0 { chosen[at - 1] } else { none }
    after = if @next_not_blank(at) is some(next) { chosen[next] } else { none }
    chosen[at] = known([before, after, @preferred(at).first()]).first()
  }

  var runs = List<Run>(), uncovered = List<Size>(), approximate = List<Size>(), start = 0
  for at, provider in chosen {
    if provider is none { uncovered.push(at) }
    if provider is some(id) and not @lacking(id, [at]).is_empty() { approximate.push(at) }
    if at + 1 == chosen.size or chosen[at + 1] != provider {
      runs.push(Run { start, end: at + 1, provider })
      start = at + 1
    }
  }

  Split { runs, uncovered, approximate }
}

pub fn known(ids: [Size?]) -> List<Size> { ids.filter_map(id => id) }

pub fn World.is_blank(self, at: Int) -> Bool {
  symbols = @pieces[at].symbols
  symbols.size > 0 and symbols.all(symbol => is_in(@ignorable, symbol))
}

pub fn World.last_not_blank(self, end: Int) -> Int? {
  for at in reverse 0..end {
    if not @is_blank(at) { return at }
  }

  none
}

pub fn World.next_not_blank(self, start: Int) -> Int? {
  for at in start + 1..@pieces.size {
    if not @is_blank(at) { return at }
  }

  none
}

// A blank cluster has no role.
fn World.role(self, at: Int) -> Role? {
  if @is_blank(at) { none } else { @pieces[at].role }
}

fn World.if_attracting(self, provider: Size?) -> Size? {
  if provider is some(id) and @providers[id].attracts_neutrals { id } else { none }
}

fn World.preferred(self, at: Int) -> List<Size> {
  class = @pieces[at].class
  if class < @lists.size { @lists[class] + @last_resort } else { @last_resort }
}

// The first that covers the clusters, or else the first that lacks only optional symbols.
pub fn World.best_of(self, ids: [Size], positions: [Int]) -> Size? {
  ids.first_where(id => @lacking(id, positions).is_empty())
    else ids.first_where(id => @lacking(id, positions).all(symbol => is_in(@optional, symbol)))
}

// The symbols that count against a provider.
fn World.lacking(self, id: Size, positions: [Int]) -> List<Symbol> {
  symbols = positions.flat_map(at => @pieces[at].symbols)
  symbols.filter(
    symbol => not is_in(@providers[id].ranges, symbol) and not is_in(@ignorable, symbol)
  )
}

fn is_in(ranges: [Range], symbol: Symbol) -> Bool {
  ranges.any(range => range.first <= symbol <= range.last)
}

fn World.strong_provider(self, at: Int) -> Size? {
  if @role(at) == :strong { @best_of(@preferred(at), [at]) } else { none }
}

fn World.strong_before(self, end: Int) -> Size? {
  for at in reverse 0..end {
    if @if_attracting(@strong_provider(at)) is some(id) { return id }
  }

  none
}

fn World.strong_after(self, start: Int) -> Size? {
  for at in start + 1..@pieces.size {
    if @if_attracting(@strong_provider(at)) is some(id) { return id }
  }

  none
}

fn World.strong_between(self, start: Int, end: Int) -> List<Size> {
  known(List.filled_by(end - start, i => @if_attracting(@strong_provider(start + i))))
}

// A closing bracket takes the nearest opening one of its kind that isn't in or inside a pair.
pub fn World.closer_of(self, opener: Int) -> Int? {
  var is_used = List.filled(@pieces.size, false)
  for end in 0..@pieces.size {
    some(:close(kind)) = @role(end) else continue
    for start in reverse 0..end {
      if is_used[start] or @role(start) != :open(kind) { continue }
      if start == opener { return end }
      for at in start..=end { is_used[at] = true }
      break
    }
  }

  none
}

fn World.opener_around(self, at: Int) -> Int? {
  for opener in reverse 0..at {
    if @closer_of(opener) is some(closer) and closer > at { return opener }
  }

  none
}
