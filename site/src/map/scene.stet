// Decides what the map shows of a report.
import ../rules/herd { Animal }
import ../rules/layout { Layout }
import ../rules/report { Paddock, Report }
import ../rules/strays
import ./geometry { Point }

const most_dots = 1200
const tint_count = 5

pub table Dot  | label: Str {
  seen         | "Seen"
  stray        | "Strayed here"
  missing      | "Missing"
  not_mustered | "Not mustered"
}

// All the dots of one kind in a paddock, which are drawn as one path.
pub data DotGroup { key dot: Dot, path: Text }

pub data Field {
  key name: Text,
  paddock: Paddock,
  area: Text,
  label: Point,
  label_scale: F64,
  tint: Int,
}

pub fn fields_of(map: Layout, paddocks: [Paddock]) -> List<Field> {
  fences = map.fences()
  var fields = List<Field>()
  for paddock in paddocks {
    label = geometry.label_point(map, paddock.name) else continue

    // Neighbours get different tints, while there are enough to go round.
    next_door = layout.neighbours_of(fences, paddock.name)
    taken = fields.filter(field => next_door.has(field.name)).map(field => field.tint)
    choices = List.filled_by(tint_count, step => (fields.size + step) % tint_count)
    tint = choices.first_where(choice => not taken.has(choice)) else choices[0]
    area = geometry.area_of(map.squares_of(paddock.name))
    label_scale = geometry.label_scale(map, paddock.name, label)
    fields.push(Field { name: paddock.name, paddock, area, label, label_scale, tint })
  }

  fields
}

pub fn head_per_dot(report: Report) -> Int { max(1, report.tally.on_books().ceil_div(most_dots)) }

pub fn dot_groups_in(field: Field, map: Layout, report: Report) -> List<DotGroup> {
  dots =
    report.animals.filter_map(it => if it.paddock() == field.name { dot_for(it) } else { none })
  counts = Dot.all.map(dot => Int(dots.count(it => it == dot)).ceil_div(head_per_dot(report)))
  points = geometry.scatter(map.squares_of(field.name), field.label, counts.sum())
  var groups = List<DotGroup>(), start = 0
  for index, dot in Dot.all {
    end = start + counts[index]
    if end > start {
      groups.push(DotGroup { dot, path: geometry.dots_at(points[start..end]) })
    }

    start = end
  }

  groups
}

fn dot_for(animal: Animal) -> Dot? {
  match animal.fate {
    :seen => if strays.is_stray(animal) { :stray } else { :seen }
    :missing => :missing
    :not_mustered => :not_mustered
    :sold | :died | :written_off | :returned => none
  }
}
