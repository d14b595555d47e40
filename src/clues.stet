// The ground that the map has to show, even where it has no room to show everything.
import ./chart { Chart, Ground }
import ./customs { Custom }
import ./grid { Point }
import ./names { Ending }
import ./rulebook

// The squares of water, wood or marsh that decide one custom for one feature. Any one of them is
// enough to judge by.
pub type Clue = List<Point>

pub fn on(sheet: Chart) -> List<Clue> {
  claim every at: Point, custom: Custom, near: Point {
    if rulebook.decides(sheet, at, custom, near) { result.has(clue_to(sheet, at, custom)) }
  }

  sheet.features()
    .flat_map(((at, _)) => Custom.all.map(custom => clue_to(sheet, at, custom)))
    .filter(clue => not clue.is_empty())
}

fn clue_to(sheet: Chart, at: Point, custom: Custom) -> Clue {
  claim every near: Point {
    result.has(near) == rulebook.decides(sheet, at, custom, near)
  }

  if not customs.applies(sheet, at, custom) { return [] }
  (ground, reach) = ground_asked_about(custom, sheet.feature(at).name) else return []
  at.around(reach).filter(near => sheet.at(near).ground == ground)
}

// The ground that a custom asks about for a feature of this name, and how far away it may be.
fn ground_asked_about(custom: Custom, name: Str) -> (Ground, u8)? {
  match custom {
    :naming => (try promised_ground(try names.ending_of(name)), customs.nearby)
    :millrace => (:river, 1)
    :firm_ground => (:marsh, 1)
    :downhill | :outfall | :narrows | :upper_nether | :fork | :summit => none
  }
}

// Nothing covers a stream or a bridge, and heights are read up close.
table promised_ground(ending: Ending) -> Ground? {
  :wood                     => :wood
  :bank                     => :river
  :mere                     => :lake
  :haven                    => :sea
  :fen                      => :marsh
  :beck or :bridge or :fell => none
}
