// Compares `split` with the slow model, for random providers, lists and clusters.

import fallback { Cluster, Provider, Range, Role, Split, Symbol }
import random
import ./helpers
import ./model { Piece, World, catalog_of, known }

// Everything is small, so that the providers often overlap and the brackets often pair.
const provider_count = 5
const symbol_count = 6
const class_count = 3

test "the package agrees with the model" {
  for seed in 0..20_000 {
    world = random_world(seed)
    expect (seed, actual(world)) == (seed, world.expected())
  }
}

test "the package agrees with the model where brackets depend on the text inside" {
  for seed in 0..20_000 {
    world = bracketed_world(seed)
    expect (seed, actual(world)) == (seed, world.expected())
  }
}

test "the package agrees with the model when symbols are ignorable or optional" {
  for seed in 0..20_000 {
    world = world_with_sets(seed)
    expect (seed, actual(world)) == (seed, world.expected())
  }
}

// This doesn't use the model's answers, so it can find a fault in README.md's rules themselves.
test "a pair isn't split if either bracket's provider covers both" {
  for seed in 0..20_000 {
    world = bracketed_world(seed)
    given = providers_in(world)
    for opener in 0..given.size {
      closer = world.closer_of(opener) else continue
      if world.best_of(known([given[opener], given[closer]]), [opener, closer]) is not none {
        expect (seed, given[opener]) == (seed, given[closer])
      }
    }
  }
}

// Nor does this.
test "removing blank clusters doesn't change the provider of any other" {
  for seed in 0..20_000 {
    world = world_with_sets(seed)
    given = providers_in(world)
    var pieces = List<Piece>(), expected = List<Size?>()
    for at, piece in world.pieces {
      if world.is_blank(at) { continue }
      pieces.push(piece)
      expected.push(given[at])
    }

    expect (seed, providers_in(World { ..world, pieces })) == (seed, expected)
  }
}

fn providers_in(world: World) -> List<Size?> { helpers.given(actual(world)) }

fn actual(world: World) -> Split {
  catalog = catalog_of(world, List.filled_by(world.lists.size, class => Int(class)))
  var clusters = List<Cluster<Int>>()
  for piece in world.pieces {
    clusters.push(Cluster { symbols: piece.symbols, class: piece.class, role: piece.role })
  }

  fallback.split(catalog, clusters)
}

fn random_world(seed: Int) -> World {
  var rng = random.new(u64(seed))
  World {
    providers: List.filled_by(provider_count, id => random_provider(edit rng, id)),
    lists: List.filled_by(class_count - 1, _ => random_ids(edit rng, 5)),
    last_resort: random_ids(edit rng, 2),
    pieces: List.filled_by(rng.below(16), _ => random_piece(edit rng)),
  }
}

// One pair is around everything, and only strong clusters have a list. So the others can only get a
// provider from the text, which `random_world` seldom tests.
fn bracketed_world(seed: Int) -> World {
  var world = random_world(seed)
  world.last_resort = []
  world.pieces.insert(0, Piece { symbols: [2], class: 0, role: :open(9) })
  world.pieces.push(Piece { symbols: [3], class: 0, role: :close(9) })
  for edit piece in world.pieces {
    piece.class = if piece.role is :strong {
      piece.class % world.lists.size
    } else {
      world.lists.size
    }
  }

  world
}

// The sets may be empty, and may overlap.
fn world_with_sets(seed: Int) -> World {
  var world = if seed % 2 == 0 { random_world(seed) } else { bracketed_world(seed) }
  var rng = random.new(~u64(seed))
  for symbol in 0..symbol_count {
    only = Range { first: Symbol(symbol), last: Symbol(symbol) }
    if rng.below(5) == 0 { world.ignorable.push(only) }
    if rng.below(3) == 0 { world.optional.push(only) }
  }

  world
}

fn random_provider(edit rng: random.Rng, id: Int) -> Provider {
  ranges = List.filled_by(rng.below(4), _ => {
    first = Symbol(rng.below(symbol_count))
    Range { first, last: first + Symbol(rng.below(4)) }
  })

  Provider { name: "{id}", ranges, attracts_neutrals: rng.below(5) > 0 }
}

fn random_ids(edit rng: random.Rng, most: Int) -> List<Size> {
  List.filled_by(rng.below(most + 1), _ => Size(rng.below(provider_count)))
}

fn random_piece(edit rng: random.Rng) -> Piece {
  size = [0, 1, 1, 1, 1, 1, 2, 3][rng.below(8)]
  kind = Symbol(rng.below(2))
  roles: List<Role> = [:strong, :strong, :neutral, :open(kind), :close(kind)]
  Piece {
    symbols: List.filled_by(size, _ => Symbol(rng.below(symbol_count))),
    class: rng.below(class_count),
    role: roles[rng.below(roles.size)],
  }
}
