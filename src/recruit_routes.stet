// The routes by which coordinators hire recruits and follow their progress.
import error
import json { Json }
import time
import server/http { Request, Response, SignedIn }
import server/verbs { Verbs }
import ./days { Day }
import ./planner
import ./state { database }
import ./steps { StepId }
import ./views { RecruitView }

pub fn add_routes(edit router: http.Router<Text>) {
  router.read("GET /recruits", list_recruits)
  router.read("GET /recruits/:id", show_recruit)
  router.write("POST /recruits", hire)
}

type PageSize = Int where 1 <= it <= 200
data Wanted is http.Query { from: Text = "", limit: PageSize = 50 }
data RecruitsReply { recruits: List<RecruitView>, next: Text? }
RecruitsReply is Json { writes_null = true }

fn list_recruits(_: SignedIn<Text>, request: Request, wanted: Wanted) -> RecruitsReply {
  today = days.day_of(Clock.now())
  database.read(request, state => {
    page = state.recruits.all()
      .page(wanted.from, wanted.limit, (id, recruit) => { views.recruit_view(id, recruit, today) })

    RecruitsReply { recruits: page.items, next: page.next }
  })
}

fn show_recruit(_: SignedIn<Text>, request: Request, id: Str) -> RecruitView {
  today = days.day_of(Clock.now())
  database.read(
    request,
    state => views.recruit_view(id, error.found(state.recruits.get(id)), today),
  )
}

type Name = Text where not it.is_blank() and it.char_count() <= 200, "must be 1 to 200 characters"
type Requires = List<StepId> where 1 <= it.size <= planner.max_steps_each
data NewRecruit is Json { name: Name, requires: Requires, available_from: time.Date? }

fn hire(caller: SignedIn<Text>, request: Request, new: NewRecruit) -> Response {
  database.write(request, caller, (state, tx) => {
    today = days.day_of(tx.now)
    var desk = state.desk(today)
    steps.check_known(desk.catalog, new.requires, "requires")
    available_from = if new.available_from is some(date) {
      checked_day(date, today, "available_from")
    } else {
      today
    }

    id = tx.new_id()
    desk.hire(id, new.name, available_from, new.requires)
    state.save(desk)
    http.json_of(201, views.recruit_view(id, desk.recruits[id], today))
  })
}

// A date beyond the last that could be booked is surely a slip.
fn checked_day(date: time.Date, today: Day, field: Str) -> Day {
  if date.day_number() > today + days.horizon_days {
    too_far = error.bad_request("is over {days.horizon_days} days ahead", code: "day_out_of_range")
    fail error.with_field(too_far, field)
  }

  date.day_number()
}
