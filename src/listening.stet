// The routes for sessions.
import error
import json { Json }
import server/http { Created, Reply, Request, Response, SignedIn }
import server/verbs { Verbs }
import ./access { Viewer }
import ./paging { Page, Wanted }
import ./radio
import ./reporting
import ./requesting
import ./session { Gap, Goal, Minutes, Position, Report, RestHours }
import ./starting
import ./state { database, State }
import ./views { NextView, SessionSummary, SessionView }

pub fn add_routes(edit router: http.Router<Text>) {
  router.write("POST /sessions", start)
  router.read("GET /sessions", list)
  router.read("GET /sessions/:id", show)
  router.write("DELETE /sessions/:id", delete)
  router.write("POST /sessions/:id/next", next)
  router.write("PUT /sessions/:id/request", ask_for)
  router.write("DELETE /sessions/:id/request", take_back)
  router.write("POST /sessions/:id/plays/:number/complete", complete)
  router.write("POST /sessions/:id/plays/:number/skip", skip)
  router.write("POST /sessions/:id/plays/:number/replay", replay)
}

data NewSession is Json {
  seed: Text,
  minutes: Minutes? = none,
  ends_at: Moment? = none,
  private: Bool = false,
  version_gap: Gap = 5,
  rest_hours: RestHours = 48,
}

fn NewSession.goal(self, now: Moment) -> Goal {
  ends_at = @ends_at else return :minutes(@minutes else 60)
  error.check(@minutes is none, "Send minutes or ends_at, but not both.")
  error.check(
    now < ends_at <= now + 1m * session.max_minutes,
    "ends_at must be in the next 24 hours.",
  )
  :until(ends_at)
}

fn start(caller: SignedIn<Text>, request: Request, new: NewSession) -> Response {
  database.write(request, caller, (state, tx) => {
    (goal, id) = (new.goal(tx.now), tx.new_id())
    started = starting.start(
      edit state,
      access.writer_for(tx),
      id,
      new.seed,
      goal,
      new.private,
      new.version_gap,
      new.rest_hours,
    )
    Created(SessionView(state.tracks, id, started)).respond()
  })
}

fn list(caller: SignedIn<Text>, request: Request, wanted: Wanted) -> Page<SessionSummary> {
  database.read(request, state => {
    viewer = access.viewer_for(caller)
    rows = state.sessions.all().under(viewer.id()).reversed()
    Page(
      rows.page(wanted.from, wanted.limit, ((_, id), row) => SessionSummary(id, viewer.open(row)))
    )
  })
}

fn show(caller: SignedIn<Text>, request: Request, id: Str) -> SessionView {
  database.read(request, state => session_view(state, access.viewer_for(caller), id))
}

pub fn session_view(state: State, viewer: Viewer, id: Str) -> SessionView {
  SessionView(state.tracks, id, access.session_of(state, viewer, id))
}

fn delete(caller: SignedIn<Text>, request: Request, id: Str) -> Response {
  database.write(request, caller, (state, tx) => {
    key = access.writer_for(tx).key(id)
    if not state.sessions.has(key) { fail error.not_found() }
    state.sessions.remove(key)
    http.empty(204)
  })
}

const max_tries = 5

// Asking again gives the same track until it's reported on, so this needs no idempotency key. It
// mustn't honor one either, since a stored reply could name an artist who has since been blocked.
fn next(caller: SignedIn<Text>, request: Request, id: Str) -> NextView {
  for _ in 0..max_tries {
    (now, luck_seed) = (Clock.now(), Random.below(1 << 32))
    plan = database.read(
      request,
      state => radio.plan_next(state, access.viewer_for(caller), id, now, luck_seed),
    )
    answer = match plan {
      :answer(known) => some(known)
      :save(proposal) => database.change(
        caller,
        (state, tx) => radio.accept(edit state, access.writer_for(tx), id, proposal),
      )
    }

    if answer is some(found) { return NextView(found) }
  }

  fail error.conflict("The session kept changing. Ask again.", code: "try_again")
}

data TrackRequest is Json { track: Text }

fn ask_for(caller: SignedIn<Text>, request: Request, id: Str, sent: TrackRequest) -> Response {
  database.write(request, caller, (state, tx) => {
    requesting.set_request(edit state, access.writer_for(tx), id, sent.track)
    http.empty(204)
  })
}

fn take_back(caller: SignedIn<Text>, request: Request, id: Str) -> Response {
  database.write(request, caller, (state, tx) => {
    requesting.set_request(edit state, access.writer_for(tx), id, none)
    http.empty(204)
  })
}

fn complete(caller: SignedIn<Text>, request: Request, id: Str, number: Int) -> Response {
  report(caller, request, id, number, :complete)
}

data Skip is Json { at: Position }

fn skip(caller: SignedIn<Text>, request: Request, id: Str, number: Int, sent: Skip) -> Response {
  report(caller, request, id, number, :skip(sent.at))
}

fn replay(caller: SignedIn<Text>, request: Request, id: Str, number: Int) -> Response {
  report(caller, request, id, number, :replay)
}

// A report names its play, so one that's late or sent twice can't land on the following track.
fn report(
  caller: SignedIn<Text>,
  request: Request,
  id: Str,
  number: Int,
  reported: Report,
) -> Response {
  database.write(request, caller, (state, tx) => {
    reporting.report(edit state, access.writer_for(tx), id, number, reported, tx.now)
    http.empty(204)
  })
}
