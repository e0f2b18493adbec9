// The routes by which coordinators hear what the background job did.
import error
import json { Json }
import server/http { Request, Response, SignedIn }
import server/verbs { Verbs }
import ./recruit_routes { Wanted }
import ./state { database }
import ./views { NoticeView }

pub fn add_routes(edit router: http.Router<Text>) {
  router.read("GET /notices", list_notices)
  router.write("DELETE /notices/:notice", remove_notice)
}

data NoticesReply { notices: List<NoticeView>, next: Text? }
NoticesReply is Json { writes_null = true }

fn list_notices(_: SignedIn<Text>, request: Request, wanted: Wanted) -> NoticesReply {
  database.read(request, state => {
    page = state.notices.all().page(wanted.from, wanted.limit, views.notice_view)
    NoticesReply { notices: page.items, next: page.next }
  })
}

fn remove_notice(caller: SignedIn<Text>, request: Request, notice: Str) -> Response {
  database.write(request, caller, (state, _) => {
    if not state.notices.has(notice) { fail error.not_found() }
    state.notices.remove(notice)
    http.empty(204)
  })
}
