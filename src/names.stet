// Place names.
import random { Rng }
import ./chart { Chart }

// None of these is a word for something on the map, which would make a name misleading.
const root_words = """
  Alder Amber Ash Badger Barley Bram Brack Cald Crane Crow Dun Eller Elm Fallow Farn Fox Gans
  Garth Hart Hazel Heron Holly Kestrel Lark Lynd Marl Mel Nettle Oster Otter Pen Pipit Raven
  Rook Rowan Rud Sable Sel Skel Sorrel Stan Swan Tarl Thistle Thorn Ulver Wen Whin Wick Wren Yar
  """

// Returns a word to begin a name with, which no name on the sheet has yet.
pub fn fresh_root(sheet: Chart, edit rng: Rng) -> Text? {
  taken = sheet.features().map(((_, feature)) => feature.name)
  fresh = root_words.words().filter(root => not taken.any(name => name.contains(root)))
  try rng.choice(fresh)
}
