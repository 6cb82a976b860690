// Everything that's saved about a station.
import json { Json }
import ./cells { PaddockNames }
import ./known { Known }
import ./layout { Layout }
import ./mob_moves
import ./paste { Problem, Row, Sheet, Source }
import ./records { Decisions, MobMove, Records, Roll, Transfer, Year }
import ./strays { Mob }
import ./transfers

part reading

pub type Kilometres = Int where 1 <= it <= 1000, "Enter from 1 to 1000 km."

pub table FenceState | label: Str {
  unchecked          | "Not checked"
  sound              | "Sound"
  mended             | "Mended"
}

pub data Station {
  name: Text,
  // The year of this season's muster.
  year: Year,
  lists: Map<Source, Text> = Map(),
  layout: Layout = Layout {},
  width: Kilometres = 24,
  // Whether a paddock was mustered, where the manager has said so himself.
  mustered: Map<Text, Bool> = Map(),
  decisions: Decisions = Decisions {},
  // Transfers that nobody wrote down, from an animal's id to the paddock that it was taken to.
  late_transfers: Map<Text, Text> = Map(),
  fence_states: Map<layout.Sides, FenceState> = Map(),
  is_example: Bool = false,
}

pub Station is Json

pub fn Station.title(self) -> Str {
  if @name.is_blank() { "My station" } else { @name.trim() }
}

pub fn Station.length_of(self, fence: layout.Fence) -> F64 {
  F64(fence.edges.size) * F64(@width) / F64(layout.columns)
}

pub fn Station.state_of(self, fence: layout.Fence) -> FenceState {
  @fence_states.get(fence.sides) else :unchecked
}

pub fn Station.list(self, source: Source) -> Str { @lists.get(source) else "" }

// These belong to one season. A decision counts even if it has lapsed, since new lists may revive
// it.
pub fn Station.has_anything_settled(self) -> Bool {
  not (@mustered.is_empty()
    and @decisions.identities.is_empty()
    and @decisions.verdicts.is_empty()
    and @late_transfers.is_empty()
    and @fence_states.all((_, found) => found == :unchecked))
}

// Whether the manager has said that the paddock was mustered, under any spelling of its name.
pub fn Station.tick_for(self, paddock: Str) -> Bool? {
  claim (result is none)
    == every typed, _ in @mustered { not cells.is_same_paddock(typed, paddock) }
  claim if result is some(answer) {
    any typed, tick in @mustered { cells.is_same_paddock(typed, paddock) and tick == answer }
  }

  var latest: Bool? = none
  for typed, tick in @mustered {
    if cells.is_same_paddock(typed, paddock) { latest = tick }
  }

  latest
}

pub fn Station.set_mustered(edit self, paddock: Str, is_mustered: Bool) {
  claim @mustered.get(paddock) == is_mustered
  claim every other, tick in old @mustered {
    cells.is_same_paddock(other, paddock) or @mustered.get(other) == tick
  }

  claim every other, _ in @mustered {
    other == paddock or ((old @mustered).has(other) and not cells.is_same_paddock(other, paddock))
  }

  claim identical(self, Station { ..old self, mustered: @mustered })

  // An answer under another spelling of the name would contradict this one.
  @mustered.retain((other, _) => not cells.is_same_paddock(other, paddock))
  @mustered[paddock] = is_mustered
}

// Records that these cattle were taken to where they were found.
pub fn Station.record_transfer(edit self, mob: Mob) {
  claim every id: Text {
    @late_transfers.get(id)
      == if mob.animals.any(it => it.latest_id == id) {
        some(mob.to)
      } else {
        (old @late_transfers).get(id)
      }
  }

  claim identical(self, Station { ..old self, late_transfers: @late_transfers })

  for animal in mob.animals { @late_transfers[animal.latest_id] = mob.to }
}
