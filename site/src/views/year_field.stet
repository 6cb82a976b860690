// This season's year, which asks before it takes last year's ticks and decisions along.
import widgets/dialog
import widgets/toasts
import ../rules/records { Year }
import ../rules/station { Station }
import ../state

type Question { year: Year, about: Station }

pub view YearField() {
  var question: Question? = none

  fn enter(typed: Year) {
    if typed != state.current.year and state.current.has_anything_settled() {
      @question = Question { year: typed, about: state.current }
    } else {
      state.set_year(typed)
    }
  }

  fn answer(clears: Bool) {
    asked = @question.take() else return
    if state.current != asked.about {
      toasts.show(
        "The station was changed in another tab, so the year wasn't changed.",
        kind: :error,
      )
    } else if clears {
      state.set_year_and_clear(asked.year)
    } else {
      state.set_year(asked.year)
    }
  }

  year: Year = @question?.year else state.current.year

  <label>
    "This season's year"
    <input inputmode="numeric" value={year} on.change={enter(value)}/>
  </label>
  if @question is not none {
    <dialog.AlertDialog aria-label="Change the year" on.close={@question = none}>
      <h2>"Change the year to {year}?"</h2>
      <p>
        "Keep your ticks, decisions, “We moved” records and fence results if you're only mending the year. "
        "Clear them if this is a new season, or they'll apply to its lists. The lists and the map stay."
      </p>
      <footer>
        <button on.click={@question = none}>"Cancel"</button>
        <button on.click={answer(false)}>"Keep them"</button>
        <button class="danger" on.click={answer(true)}>"Clear them"</button>
      </footer>
    </dialog.AlertDialog>
  }
}
