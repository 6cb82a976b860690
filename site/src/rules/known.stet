// What the map and the earlier lists have established, by the time that a list is read.
import ./animal_ids
import ./cells
import ./layout { Layout }
import ./records { Decisions, Records }

pub data Known { map: read Layout, records: read Records, decisions: read Decisions }

// Those that are on the map, or held cattle last season.
pub fn Known.paddocks(self) -> Set<Text> {
  var paddocks = Set.of(@map.paddocks())
  for _, entry in @records.opening { paddocks.add(entry.paddock) }

  paddocks
}

// The id of the animal that a cell names, which is its old one if it's been retagged.
pub fn Known.animal_tagged(self, cell: Str) -> Text? {
  if not cells.is_tag(cell) { return none }
  id = animal_ids.of_tag(cell)
  if @was_on_books(id) { return id }
  if not @records.sightings.has(id) { return none }
  match @decisions.identities.get(id) {
    some(:same_as(former)) if @was_on_books(former) and not @records.sightings.has(former) => former
    else => id
  }
}

fn Known.was_on_books(self, id: Str) -> Bool {
  @records.opening.has(id) or @records.purchases.has(id)
}
