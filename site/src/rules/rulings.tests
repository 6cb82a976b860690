import ./changes { Change }
import ./fixtures { Tag, tag_of }
import ./records { Verdict }
import ./report
import ./strays { Mob }

// A1 strayed, B1 is missing, C1 was seen though it's sold, and D1 and E1 are newcomers.
fn unsettled() -> Station {
  var saved = Station { name: "Test", year: 2026 }
  saved.lists[:last_muster] = "Bore: A1 B1 C1"
  saved.lists[:this_muster] = "Bore: C1 D1\nCreek: A1 E1"
  saved.lists[:sales] = "C1"
  saved
}

fn listed(saved: Station) -> List<Ruling> { in_force(report.of(saved).animals, saved) }

type Step =
  | same(Tag, Tag)
  | calf(Tag)
  | missed(Tag)
  | sent_home(Tag)
  | ruled(Tag, Verdict)
  | moved_all

fn change_for(step: Step, saved: Station) -> Change {
  match step {
    :same(tag, former) => :identify([(tag_of(tag), :same_as(tag_of(former)))])
    :calf(tag) => :identify([(tag_of(tag), :calf)])
    :missed(tag) => :identify([(tag_of(tag), :missed_before)])
    :sent_home(tag) => :identify([(tag_of(tag), :neighbours)])
    :ruled(tag, verdict) => :rule_on([tag_of(tag)], verdict)
    :moved_all => {
      animals = report.of(saved).animals.filter(strays.is_stray)
      :record_transfer(Mob { from: "Bore", to: "Creek", animals })
    }
  }
}

test "reopening all that's listed as settled undoes every decision" (steps: List<Step>) {
  var saved = unsettled()
  for step in steps { changes.apply(edit saved, change_for(step, saved)) }
  while listed(saved).first() is some(ruling) {
    before = copy saved
    reopen(edit saved, ruling.question)
    expect saved != before
  }

  expect report.of(saved) == report.of(unsettled())
}

test "a move that was owned up to under an animal's old tag can still be reopened" {
  var saved = unsettled()
  saved.late_transfers["B1"] = "Creek"
  saved.decisions.identities["E1"] = :same_as("B1")
  expect listed(saved).map(it => (it.question, it.outcome))
    == [(:identity("E1"), "Was B1"), (:transfer("B1"), "Moved to Creek on purpose")]
}
