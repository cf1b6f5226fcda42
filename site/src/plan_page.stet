// What the parts of a plan's screen look up in the PlanPage that the server sent.
import ../../share/calendar { Calendar }
import ../../share/forecast { Forecast }
import ../../share/plan { Plan }
import ../../src/plans { PlanPage }

pub fn chapter_name(page: PlanPage, id: Str) -> Text {
  page.subject.chapters.first_where(chapter => chapter.id == id)?.details.name else "A chapter"
}

pub fn calendar_of(page: PlanPage) -> Calendar { Calendar(page.days_off) }

pub fn forecast_of(page: PlanPage, plan: Plan) -> Forecast {
  Forecast(plan, calendar_of(page), page.today)
}
