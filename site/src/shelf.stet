// The saved studies, and how they're read back.
import json { Json }
import ./species { Species }
import ./study { Study }

// The studies that someone has changed, with at most one for each species.
pub data Shelf { studies: List<Study> = [] }
pub Shelf is Json

pub fn Shelf.study_of(self, wanted: Species) -> Study {
  @studies.first_where(it => it.species == wanted) else Study(wanted)
}

pub fn read_shelf(text: Str) -> Shelf { json.try_decode<Shelf>(text) else Shelf {} }
