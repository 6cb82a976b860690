// Estimates how complete each muster was, by mark and recapture. The cattle that one muster found
// are a sample of the herd, and the share of them that the other found is that one's completeness.
import ./herd { Animal }
import ./records { Entry, Records }

// Of `sample` animals that should have been there, the muster found `found`.
pub data Estimate { found: Size = 0, sample: Size = 0 } where found <= sample

// This rounds down, so that 100% means that none was missed.
pub fn Estimate.percent(self) -> Int? {
  claim (result is none) == (@sample == 0)
  claim if result is some(percent) {
    0 <= percent <= 100 and (percent == 100) == (@found == @sample)
  }

  if @sample == 0 { none } else { Int(@found) * 100 / @sample }
}

// Wilson's 95% interval, in percent and rounded outward.
pub fn Estimate.range(self) -> (Int, Int)? {
  if @sample == 0 { return none }
  (size, z) = (F64(@sample), 1.96)
  share = F64(@found) / size
  middle = share + z * z / (2.0 * size)
  spread = z * (share * (1.0 - share) / size + z * z / (4.0 * size * size)).sqrt()
  scale = 100.0 / (1.0 + z * z / size)
  (
    ((middle - spread) * scale).floor().to_int_clamped(0, 100),
    ((middle + spread) * scale).ceil().to_int_clamped(0, 100),
  )
}

fn Estimate.add(edit self, was_found: Bool) {
  @sample += 1
  if was_found { @found += 1 }
}

// `likely` has the id of each newcomer that's probably a retag, and the id that it probably had.
// Taking those as found keeps a lost tag from being blamed on the muster.
//
// An animal that's been written off stays in the sample, or writing off would improve the figure.
pub fn of_this_muster(animals: [Animal], records: Records, likely: Map<Text, Text>) -> Estimate {
  probably_seen = Set.of(likely.values())
  var estimate = Estimate {}
  for animal in animals {
    has_left = animal.sighting is none and animal.fate is :sold | :died
    if not animal.origin.was_on_books or has_left { continue }
    if not records.mustered.has(animal.expected_in()) { continue }
    estimate.add(animal.sighting is not none or probably_seen.has(animal.id))
  }

  estimate
}

// The sample is the cattle seen now that must have been on the station then, in a paddock that was
// mustered. One that may be a calf isn't in it until the manager has said.
pub fn of_last_muster(animals: [Animal], records: Records, likely: Map<Text, Text>) -> Estimate {
  mustered = mustered_last_season(records.opening.values())
  probably_seen = Set.of(likely.values())
  var estimate = Estimate {}
  for animal in animals {
    if not mustered.has(animal.entry.paddock) { continue }
    match animal.origin {
      :opening => if animal.sighting is not none or probably_seen.has(animal.id) {
        estimate.add(animal.entry.was_seen())
      }
      :missed_before => estimate.add(false)
      :unidentified => {
        is_grown = animal.entry.traits.born is some(born) and born < records.year - 1
        if is_grown and not likely.has(animal.id) { estimate.add(false) }
      }
      :bought | :calf | :neighbours => {}
    }
  }

  estimate
}

// A few cattle may have been seen in a paddock whose others are listed as not mustered.
fn mustered_last_season(opening: [Entry]) -> Set<Text> {
  skipped = Set.of(opening.filter(it => it.status == :not_mustered).map(it => it.paddock))
  Set.of(opening.filter(it => it.was_seen() and not skipped.has(it.paddock)).map(it => it.paddock))
}

// How many cattle both musters are likely to have missed, to the nearest head. For each one that
// only the last muster missed, there are as many more as this muster missed for each that it found.
pub fn never_seen(last: Estimate, this: Estimate) -> Int? {
  if last.sample == 0 or this.found == 0 { return none }
  (Int(last.sample - last.found) * (this.sample - this.found) + this.found / 2) / this.found
}
