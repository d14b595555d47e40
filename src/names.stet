// Place names.
import random { Rng }
import ./chart { Chart }

// A village's name ends in one of these, which says what's nearby.
pub table Ending | landmark: Str {
  wood           | "a wood"
  beck           | "a stream"
  bank           | "a river"
  mere           | "a lake"
  haven          | "the sea"
  fen            | "a marsh"
  bridge         | "a bridge"
  fell           | "land 7 or higher"
}

pub fn ending_of(name: Str) -> Ending? {
  claim every ending: Ending { (result == ending) == name.ends_with(ending.name) }

  Ending.all.first_where(ending => name.ends_with(ending.name))
}

// An offshoot has an older village's name, with one of these before it.
pub table Rank | prefix: Str {
  upper        | "Upper "
  nether       | "Nether "
}

// Returns an offshoot's rank, and the name of the older village.
pub fn offshoot_of(name: Str) -> (Rank, Str)? {
  claim (result is none) == not (name.starts_with("Upper ") or name.starts_with("Nether "))
  claim if result is some((rank, older)) {
    older == match rank {
      :upper => name.strip_prefix("Upper ")
      :nether => name.strip_prefix("Nether ")
    }
  }

  for rank in Rank.all {
    if name.strip_prefix(rank.prefix) is some(older) { return (rank, older) }
  }

  none
}

// None of these is a word for something on the map, which would make a name misleading.
const root_words = """
  Alder Amber Ash Badger Barley Bram Brack Cald Crane Crow Dun Eller Elm Fallow Farn Fox Gans
  Garth Hart Hazel Heron Holly Kestrel Lark Lynd Marl Mel Nettle Oster Otter Pen Pipit Raven
  Rook Rowan Rud Sable Sel Skel Sorrel Stan Swan Tarl Thistle Thorn Ulver Wen Whin Wick Wren Yar
  Bitter Brim Chad Clover Colt Curlew Dray Finch Gled Hob Kirk Linnet Mallow Oak Pewit Quern Rye
  Saffron Sallow Tansy Teal Vetch Wether Yew
  """

// Returns a word to begin a name with, which no name on the sheet has yet.
pub fn fresh_root(sheet: Chart, edit rng: Rng) -> Text? {
  taken = sheet.features().map(((_, feature)) => feature.name)
  fresh = root_words.words().filter(root => not taken.any(name => name.contains(root)))
  try rng.choice(fresh)
}

test "no root hides in another, or in a word that's added to one" {
  roots = root_words.words().list()
  for root in roots {
    expect roots.count(other => other.contains(root)) == 1
    expect Rank.all.all(rank => not rank.prefix.contains(root))
    for ending in Ending.all { expect ending_of("{root}{ending.name}") == ending }
  }
}
