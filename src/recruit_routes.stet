// The routes by which coordinators hire recruits and follow their progress.
import error
import format
import json { Json }
import time
import server/http { Request, Response, SignedIn }
import server/jobs
import server/saved_state { Tx }
import server/verbs { Verbs }
import ./days { Day, DayRange, DaysOff }
import ./desk { Desk }
import ./planner
import ./state { database, State }
import ./steps { StepId }
import ./views { ChangesReply, ChangeView, RecruitView }
import ./visits { Document }

pub fn add_routes(edit router: http.Router<Text>) {
  router.read("GET /recruits", list_recruits)
  router.read("GET /recruits/:id", show_recruit)
  router.write("POST /recruits", hire)
  router.write("DELETE /recruits/:id", withdraw)
  router.write("POST /recruits/:id/documents", add_document)
  router.write("POST /recruits/:id/rebook", rebook)
  router.write("PUT /recruits/:id/requires", set_requires)
  router.write("PUT /recruits/:id/days-off", set_days_off)
  router.write("PUT /recruits/:id/visits/:step/:on", report_result)
  router.write("DELETE /recruits/:id/visits/:step/:on", report_missed)
  router.background(
    () => jobs.when_due(database, state => state.recruits.times(it => it.queue), plan_queued)
  )
}

pub type PageSize = Int where 1 <= it <= 200
pub data Wanted is http.Query { from: Text = "", limit: PageSize = 50 }
data RecruitsReply { recruits: List<RecruitView>, next: Text? }
RecruitsReply is Json { writes_null = true }

fn list_recruits(_: SignedIn<Text>, request: Request, wanted: Wanted) -> RecruitsReply {
  today = days.day_of(Clock.now())
  database.read(request, state => {
    page = state.recruits.all().page(wanted.from, wanted.limit, (id, recruit) => {
      views.recruit_view(state, id, recruit, today)
    })

    RecruitsReply { recruits: page.items, next: page.next }
  })
}

fn show_recruit(_: SignedIn<Text>, request: Request, id: Str) -> RecruitView {
  today = days.day_of(Clock.now())
  database.read(
    request,
    state => views.recruit_view(state, id, error.found(state.recruits.get(id)), today),
  )
}

type Name = Text where not it.is_blank() and it.char_count() <= 200, "must be 1 to 200 characters"
type Requires = List<StepId> where 1 <= it.size <= planner.max_steps_each
data NewDocument is Json { step: StepId, ready_on: time.Date, valid_until: time.Date? }

data NewRange is Json { from: time.Date, through: time.Date }
  where from <= through, "can't end before it starts"

type NewDaysOff = List<NewRange> where it.size <= days.max_ranges_off

data NewRecruit is Json {
  name: Name,
  requires: Requires,
  available_from: time.Date?,
  documents: List<NewDocument> = [],
  days_off: NewDaysOff = [],
}

fn NewDocument.checked(self, today: Day) -> Document {
  Document {
    step: @step,
    ready_on: checked_day(@ready_on, today, "ready_on"),
    valid_until: @valid_until?.day_number(),
  }
}

fn checked_days_off(ranges: NewDaysOff, today: Day) -> DaysOff {
  ranges.map(range => DayRange {
    from: range.from.day_number(),
    through: checked_day(range.through, today, "days_off"),
  })
}

fn hire(caller: SignedIn<Text>, request: Request, new: NewRecruit) -> Response {
  database.write(request, caller, (state, tx) => {
    today = days.day_of(tx.now)
    id = tx.new_id()
    var desk = state.desk_for_hiring(id, today)
    steps.check_known(desk.catalog, new.requires, "requires")
    available_from = if new.available_from is some(date) {
      checked_day(date, today, "available_from")
    } else {
      today
    }

    documents = new.documents.map(document => document.checked(today))
    days_off = checked_days_off(new.days_off, today)
    desk.hire(id, new.name, available_from, new.requires, documents, days_off)
    http.json_of(201, save(edit state, edit desk, id))
  })
}

fn withdraw(caller: SignedIn<Text>, request: Request, id: Str) -> Response {
  database.write(request, caller, (state, tx) => {
    var desk = state.desk_for(id, days.day_of(tx.now))
    desk.withdraw(id)
    state.remove_recruit(id)
    http.json_of(200, ChangesReply { changes: finish(edit state, edit desk) })
  })
}

fn add_document(caller: SignedIn<Text>, request: Request, id: Str, new: NewDocument) -> Response {
  database.write(request, caller, (state, tx) => {
    var desk = state.desk_for(id, days.day_of(tx.now))
    desk.add_documents(id, [new.checked(desk.today)])
    http.json_of(201, save(edit state, edit desk, id))
  })
}

fn rebook(caller: SignedIn<Text>, request: Request, id: Str) -> Response {
  database.write(request, caller, (state, tx) => {
    var desk = state.desk_for(id, days.day_of(tx.now))
    desk.rebook(id)
    http.json_of(200, save(edit state, edit desk, id))
  })
}

data NewList is Json { requires: Requires }

fn set_requires(caller: SignedIn<Text>, request: Request, id: Str, new: NewList) -> Response {
  database.write(request, caller, (state, tx) => {
    var desk = state.desk_for_new_list(id, days.day_of(tx.now))
    desk.set_requires(id, new.requires)
    http.json_of(200, save(edit state, edit desk, id))
  })
}

data AllDaysOff is Json { days_off: NewDaysOff }

fn set_days_off(caller: SignedIn<Text>, request: Request, id: Str, new: AllDaysOff) -> Response {
  database.write(request, caller, (state, tx) => {
    var desk = state.desk_for(id, days.day_of(tx.now))
    desk.set_days_off(id, checked_days_off(new.days_off, desk.today))
    http.json_of(200, save(edit state, edit desk, id))
  })
}

data Report is Json { ready_on: time.Date, valid_until: time.Date? }

fn report_result(
  caller: SignedIn<Text>,
  request: Request,
  id: Str,
  step: StepId,
  on: time.Date,
  report: Report,
) -> Response {
  database.write(request, caller, (state, tx) => {
    var desk = state.desk_for(id, days.day_of(tx.now))
    ready_on = checked_day(report.ready_on, desk.today, "ready_on")
    desk.report(id, (step, on.day_number()), ready_on, report.valid_until?.day_number())
    http.json_of(200, save(edit state, edit desk, id))
  })
}

fn report_missed(
  caller: SignedIn<Text>,
  request: Request,
  id: Str,
  step: StepId,
  on: time.Date,
) -> Response {
  database.write(request, caller, (state, tx) => {
    var desk = state.desk_for(id, days.day_of(tx.now))
    desk.report_missed(id, (step, on.day_number()))
    http.json_of(200, save(edit state, edit desk, id))
  })
}

pub fn plan_queued(edit state: State, edit tx: Tx, id: Str) {
  var desk = state.desk(days.day_of(tx.now))
  desk.work_through_queue_for(id)
  updates = state.save(desk)
  state.leave_notices(updates, edit tx)
}

// Ends a request's work on the desk, and returns what it changed.
pub fn finish(edit state: State, edit desk: Desk) -> List<ChangeView> {
  views.change_views(state.finish(edit desk))
}

// The recruit's own fields, and beside them what the request changed for anyone.
data SavedReply is Json { recruit: format.Flat<RecruitView>, changes: List<ChangeView> }

fn save(edit state: State, edit desk: Desk, id: Str) -> SavedReply {
  changes = finish(edit state, edit desk)
  recruit = views.recruit_view(state, id, desk.recruits[id], desk.today)
  SavedReply { recruit: format.Flat(recruit), changes }
}

// A date beyond the last that could be booked is surely a slip.
fn checked_day(date: time.Date, today: Day, field: Str) -> Day {
  if date.day_number() > today + days.horizon_days {
    too_far = error.bad_request("is over {days.horizon_days} days ahead", code: "day_out_of_range")
    fail error.with_field(too_far, field)
  }

  date.day_number()
}
