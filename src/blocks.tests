import random
import ./samples
import ./spellings { Pieces }

test "a block covers every credit, however the name is typed" {
  var blocks = Blocks {}
  blocks.add(Name(" BEYONCE\u{301}"))
  expect blocks.bars(samples.track("Beyoncé"))
  expect blocks.bars(Track { ..samples.track("Ada"), artists: [Name("Ada"), Name("Beyoncé")] })
  expect blocks.bars(Track { ..samples.track("Ada"), guests: [Name("Bix"), Name("beyoncé")] })
  expect not blocks.bars(samples.track("Beyoncé Tribute Band"))
}

test "a block bars every spelling of its name, and no other name" (
  blocked: Pieces,
  other: Pieces,
  seed: Int,
) {
  var blocks = Blocks {}, rng = random.new(seed)
  blocks.add(Name(spellings.spell(blocked, edit rng)))
  for credited in [blocked, other] {
    name = spellings.spell(credited, edit rng)
    duet = Track { ..samples.track("Ada"), guests: [Name(name)] }
    for track in [samples.track(name), duet] { expect blocks.bars(track) == (credited == blocked) }
  }
}

test "a full list refuses a new block, and drops none" {
  var blocks = Blocks {}
  for i in 0..2_000 { blocks.add(Name("{i}")) }
  blocks.add(Name("7"))
  expect blocks.add(Name("Ada")) fails error.Error { status: 409, .. }
  expect blocks.artists.size == 2_000
}
