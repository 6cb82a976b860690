// What the map and the earlier lists have established, by the time that a list is read.
import ./layout { Layout }
import ./records { Records }

pub data Known { map: read Layout, records: read Records }

// Those that are on the map, or held cattle last season.
pub fn Known.paddocks(self) -> Set<Text> {
  var paddocks = Set.of(@map.paddocks())
  for _, entry in @records.opening { paddocks.add(entry.paddock) }

  paddocks
}
