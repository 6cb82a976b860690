A paddock's removals lose their sign
views/paddock_table.stet: app.tests --only own
- removals: -tally.removals,
+ removals: tally.removals,

Next season forgets the map's width
rules/herd_list.stet: rules/herd_list.tests
- width: saved.width,
+ width: 24,

A fence's length ignores the map's width
rules/station.stet: views/fences.tests
- F64(@width) /
+ 30.0 /

The interval is shown backwards
views/findings.stet: views/findings.tests
- ({low}–{high}%)
+ ({high}–{low}%)

The gauge is filled to the interval's low end
views/findings.stet: views/findings.tests
- style.width="{percent}%"
+ style.width="{low}%"

One head that dodged both musters isn't mentioned
views/findings.stet: views/findings.tests
- and head > 0
+ and head > 1

A touch that's taken over still draws
views/sketch_pad.stet: views/map_editor.tests
- on.pointercancel={@anchor = none}
+ on.pointercancel={finish()}

The gauge's doubt starts in the wrong place
views/findings.stet: views/findings.tests
- style.left="{low}%"
+ style.left="{percent}%"

The last muster's gauge has this year on it
views/findings.stet: views/findings.tests
- year={state.current.year - 1} estimate
+ year={state.current.year} estimate

Cattle unseen twice aren't said to be doubtful
views/findings.stet: views/findings.tests
- :unseen_twice, :presumed_dead]
+ :presumed_dead]

Strays with no shared fence are called explained
views/findings.stet: views/findings.tests
- if report.far_strays.is_empty() {
+ if report.inspections.is_empty() {

The opening figure is put down to this year's list
views/balance.stet: app.tests --only first
- on the {state.current.year - 1} list
+ on the {state.current.year} list

The paddocks' two Found columns have the same year
views/paddock_table.stet: app.tests --only own
- "Found {state.current.year - 1}"
+ "Found {state.current.year}"

A paddock's last muster is judged by where its cattle are now
rules/report.stet: app.tests --only own
- animals.filter(it => it.entry.paddock == name),
+ animals.filter(it => it.paddock() == name),

A paddock's muster is judged by where its cattle were
rules/report.stet: app.tests --only own
- animals.filter(it => it.expected_in() == name),
+ animals.filter(it => it.entry.paddock == name),

A paddock is queried for too few missing
rules/report.stet: rules/report.tests
- @tally.missing >= 5
+ @tally.missing >= 4

A paddock is queried though a quarter turned up
rules/report.stet: rules/report.tests
- @tally.missing > 3 *
+ @tally.missing >= 3 *

Saying that a paddock was mustered unticks it
views/overview.stet: app.tests --only queried
- state.set_mustered(paddock.name, true)
+ state.set_mustered(paddock.name, false)

The fences are numbered from nought
views/fences.stet: views/fences.tests
- rank={index + 1}
+ rank={index}

Leaving the list of fences keeps one picked out
views/fences.stet: views/fences.tests
- on.pointerleave={@pointed_at = none}
+ on.pointerleave={@pointed_at = @picked}

The keyboard picks out no fence
views/fences.stet: views/fences.tests
- on.focusin={@pointed_at = inspection.fence.sides}
+ on.focusin={@pointed_at = none}

The picked fence is the one that fades
views/movements.stet: views/fences.tests
- and sides != inspection.fence.sides
+ and sides == inspection.fence.sides

A dot stands for too many cattle
map/scene.stet: views/station_map.tests
- .ceil_div(most_dots))
+ .floor_div(most_dots))

A few cattle get no dot on a crowded map
map/scene.stet: views/station_map.tests
- .ceil_div(head_per_dot(report)))
+ .floor_div(head_per_dot(report)))

The mustered paddocks are the hatched ones
views/land.stet: views/station_map.tests
- if not field.paddock.is_mustered {
+ if field.paddock.is_mustered {

A stray's arrow starts from before its transfer
map/flows.stet: views/station_map.tests
- Route { from: expected, to: animal.paddock()
+ Route { from: start, to: animal.paddock()

An animal that's back where it was gets a stray's arrow
map/flows.stet: views/station_map.tests
- if strays.is_stray(animal) {
+ if expected != animal.paddock() {

An animal that's back where it was gets a stray's dot
map/scene.stet: views/station_map.tests
- if strays.is_stray(animal) {
+ if animal.expected_in() != animal.paddock() {

A recorded transfer is drawn as a wandering stray
map/flows.stet: views/station_map.tests
- if route.is_recorded or fenced
+ if fenced

The right button draws on the map
views/sketch_pad.stet: views/map_editor.tests
- event.button == 0
+ event.button >= 0

Leaving the map keeps its first corner
views/sketch_pad.stet: views/map_editor.tests
- on.blur={@anchor = none}
+ on.blur={@anchor = @anchor}

The up key goes down
views/sketch_pad.stet: views/map_editor.tests
- step(0, -1)
+ step(0, 1)

A new paddock's name isn't matched to the lists' spelling
views/map_editor.stet: views/map_editor.tests
- on.add(names.spell(@typed))
+ on.add(copy @typed)

The write-off dialog counts every missing animal
views/absences.stet: views/settle.tests
- "Write off {ids.size} head?"
+ "Write off {@lines.size} head?"

A death is settled along with the sales
views/settle.stet: views/settle.tests
- it.recorded_as == :sold
+ it.recorded_as.is_removal

"All calves" calls them missed
views/newcomers.stet: views/newcomers.tests
- call_unmatched(:calf)
+ call_unmatched(:missed_before)

"Missed last season" calls it a calf
views/newcomers.stet: views/newcomers.tests
- answer(:missed_before)
+ answer(:calf)

"Show more" shows no more
views/newcomers.stet: views/newcomers.tests
- @shown += cards_at_a_time
+ @shown = cards_at_a_time

Cattle that weren't compared are said to have no match
views/newcomers.stet: views/newcomers.tests
- it.is_compared and it.candidates.is_empty()
+ it.candidates.is_empty()

Two tabs both start next season
views/herd_table.stet: views/herd_table.tests
- if state.current.year != year { return }
+ if state.current.year < year { return }

The count of further problems is too high
views/lists.stet: views/lists.tests
- {problems.size - most_problems_shown}
+ {problems.size}

Changing a list leaves the station an example
rules/changes.stet: rules/changes.tests
- (text, false)
+ (text, saved.is_example)

Cattle that dodged both musters are rounded down
rules/completeness.stet: rules/completeness.tests
- + this.found / 2)
+ + 0)

A bought animal isn't looked for
rules/completeness.stet: rules/completeness.tests
- not animal.origin.was_on_books or
+ animal.origin != :opening or

A paddock that wasn't mustered last season counts as mustered then
rules/completeness.stet: rules/completeness.tests
- it.was_seen() and not skipped
+ not skipped

The herd list has last season's markings
rules/herd.stet: rules/herd.tests
- if now.markings.is_empty() {
+ if not before.markings.is_empty() {

A part move explains one more than its Head
rules/guesses.stet: rules/droving.tests
- left_over -= min(head, left_over)
+ left_over -= min(head, left_over - 1) + 1

A part move counts for cattle that couldn't have joined it
rules/guesses.stet: rules/mob_model.tests
- walk.spread.lines.has(move.line)
+ walk.spread.ever.has(move.from)

A part move counts for a paddock that's since been emptied
rules/guesses.stet: rules/droving.tests
- to_stay: true
+ to_stay: false

An animal is not mustered in a paddock that it can't still be in
rules/guesses.stet: rules/droving.tests
- walk.spread.now.has(to)
+ walk.spread.ever.has(to)

The unmustered paddocks are taken with their capitals first
rules/droving.stet: rules/droving.tests
- sorted_by(name => name.lower_ascii())
+ sorted()

A whole mob's count is of its legs and not its head
rules/droving.stet: rules/droving.tests
- taken += head_on[leg]
+ taken += min(head_on[leg], 1)

A whole mob's move is forgotten after the animal's own transfer
rules/droving.stet: rules/droving.tests
- legs[at].any(
+ legs[at][max(legs[at].size - 1, 0)..].any(

A whole mob's move leaves some behind
rules/mob_moves.stet: rules/mob_model.tests
- if move.is_whole() { spread.now.swap_remove(move.from) }
+ if move.head == 1 { spread.now.swap_remove(move.from) }

A count in the transfers is taken for a paddock
rules/paste/columns.stet: rules/times_missed.tests
- => :ignored
+ => :unknown

This season's counts are reported
rules/paste/columns.stet: rules/times_missed.tests
- :last_muster                 | "times missed"
+ :last_muster or :this_muster | "times missed"

A download with no header row has its counts taken for ages
rules/paste/no_header.stet: rules/times_missed.tests
- status is "Seen" | "Missing" | "Not mustered"
+ status is "Seen" | "Missing"

The count beats a lost tag
rules/report.stet: rules/times_missed.tests
- if probably_retagged.has(animal.id) {
+ if probably_retagged.has(animal.id) and times < 3 {

Cattle that are presumed dead aren't said to be doubtful
views/findings.stet: views/findings.tests
- :unseen_twice, :presumed_dead]
+ :unseen_twice]

A search of the missing cattle finds their counts
views/absences.stet: views/times_missed.tests
- searchable: false
+ searchable: true

A count in the deaths kills an animal
rules/paste/removals.stet: rules/paste/removals.tests
- if @removes_cattle() and cells.is_number(first)
+ if @source == :sales and cells.is_number(first)

A decision whose line is gone falls to another animal
rules/new_year.stet: rules/new_year.tests
- .get(made_as) else animal_ids.waiting(made_in, made_as)
+ .get(made_as) else made_as

A match forgets an untagged former animal
rules/new_year.stet: rules/new_year.tests
- { ids.push(former) }
+ { ids.push(former.upper_ascii()) }

A plain number is taken for a tag with a year in it
rules/cells.stet: rules/paste/runs.tests
- not is_number(tag) and parts_of(tag)
+ parts_of(tag)

A note below a known name leaves the heading as it was
rules/paste/headings.stet: rules/paste/headings.tests
- @heading = Heading { ..heading, paddock }
+ _ = heading

A bare name is reported in the purchases too
rules/paste/musters.stet: rules/paste/headings.tests
- @source == :this_muster and not names.has(name)
+ @source != :last_muster and not names.has(name)

One colour more rules out a likely match
rules/markings.stet: rules/matching.tests
- not now.has(it)) and now.any
+ not now.has(it)) or now.any

A side goes without its next word
rules/markings.stet: rules/matching.tests
- words.get(at + 1)
+ words.get(at)
