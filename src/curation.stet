// The routes for the catalog.
import error
import json { Json }
import server/http { Request, Response, SignedIn, Staff }
import server/verbs { Verbs }
import ./catalog { Energy, Length, Track, TrackId }
import ./names { Name, Typed }
import ./paging { Page, PageSize }
import ./state { database }

pub fn add_routes(edit router: http.Router<Text>) {
  router.read("GET /tracks", list_tracks)
  router.read("GET /tracks/:id", show_track)
  router.read("GET /tracks/:id/versions", list_versions)

  // Only curators' routes may log a parameter, since a listener's could tell what they listen to.
  router.with(http.Options { logged_params: ["id"] }, group => {
    group.write("PUT /tracks/:id", put_track)
    group.write("DELETE /tracks/:id", withdraw)
    group.write("PUT /tracks/:id/versions/:other", link)
    group.write("DELETE /tracks/:id/versions", unlink)
  })
}

pub data TrackView is Json {
  id: Text,
  title: Text,
  artists: List<Text>,
  guests: List<Text>,
  tags: List<Text>,
  energy: Int,
  seconds: Int,
  withdrawn: Bool,
}

pub fn TrackView.new(id: Str, track: Track) -> TrackView {
  TrackView {
    id,
    title: track.title.text,
    artists: names.texts(track.artists),
    guests: names.texts(track.guests),
    tags: names.texts(track.tags),
    energy: track.energy,
    seconds: track.seconds,
    withdrawn: track.is_withdrawn,
  }
}

data Search is http.Query { search: Text = "", from: Text = "", limit: PageSize = 50 }

fn list_tracks(_: SignedIn<Text>, request: Request, wanted: Search) -> Page<TrackView> {
  part = names.key_of(wanted.search)
  database.read(request, state => {
    Page(state.tracks.all().page(wanted.from, wanted.limit, (id, track) => {
      if not track.is_withdrawn and track.mentions(part) { TrackView(id, track) } else { none }
    }))
  })
}

fn show_track(_: SignedIn<Text>, request: Request, id: Str) -> TrackView {
  database.read(request, state => TrackView(id, error.found(state.tracks.get(id))))
}

type Artists = List<Typed> where 1 <= it.size <= 20, "must have 1 to 20 names"
type Names = List<Typed> where it.size <= 20, "must have at most 20 names"

data NewTrack is Json {
  title: Typed,
  artists: Artists,
  guests: Names = [],
  tags: Names = [],
  energy: Energy,
  seconds: Length,
}

// Replacing a track keeps its links, and brings it back if it was withdrawn.
fn put_track(caller: Staff<Text>, request: Request, id: TrackId, new: NewTrack) -> Response {
  database.write(request, caller, (state, tx) => {
    track = Track {
      title: Name(new.title),
      artists: names.distinct(new.artists),
      guests: names.distinct(new.guests),
      tags: names.distinct(new.tags),
      energy: new.energy,
      seconds: new.seconds,
      song: tx.new_id(),
    }

    // allow(slow-guard): checking that the song's id is unused is one count in an index.
    is_new = catalog.supply(edit state.tracks, id, track)
    http.json(if is_new { 201 } else { 200 }, json.encode(TrackView(id, track)))
  })
}

fn withdraw(caller: Staff<Text>, request: Request, id: Str) -> Response {
  database.write(request, caller, (state, _) => {
    catalog.withdraw(edit state.tracks, id)
    http.empty(204)
  })
}

data Versions is Json { versions: List<Text> }

fn list_versions(_: SignedIn<Text>, request: Request, id: Str) -> Versions {
  database.read(request, state => {
    Versions { versions: catalog.versions(state.tracks, error.found(state.tracks.get(id)).song) }
  })
}

fn link(caller: Staff<Text>, request: Request, id: Str, other: Str) -> Response {
  database.write(request, caller, (state, _) => {
    catalog.link(edit state.tracks, id, other)
    http.empty(204)
  })
}

fn unlink(caller: Staff<Text>, request: Request, id: Str) -> Response {
  database.write(request, caller, (state, tx) => {
    // allow(slow-guard): checking that the song's id is unused is one count in an index.
    catalog.unlink(edit state.tracks, id, new_song: tx.new_id())
    http.empty(204)
  })
}
