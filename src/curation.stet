// The routes for the catalog.
import error
import json { Json }
import server/http { Request, Response, SignedIn, Staff }
import server/verbs { Verbs }
import ./catalog { Energy, Length, Track, TrackId }
import ./names { Name, Typed }
import ./state { database }

pub fn add_routes(edit router: http.Router<Text>) {
  router.read("GET /tracks/:id", show_track)
  router.write("PUT /tracks/:id", put_track)
}

pub data TrackView is Json {
  id: Text,
  title: Text,
  artists: List<Text>,
  guests: List<Text>,
  tags: List<Text>,
  energy: Int,
  seconds: Int,
}

pub fn TrackView.new(id: Str, track: Track) -> TrackView {
  TrackView {
    id,
    title: track.title.text,
    artists: names.texts(track.artists),
    guests: names.texts(track.guests),
    tags: names.texts(track.tags),
    energy: track.energy,
    seconds: track.seconds,
  }
}

fn show_track(_: SignedIn<Text>, request: Request, id: Str) -> TrackView {
  database.read(request, state => TrackView(id, error.found(state.tracks.get(id))))
}

type Artists = List<Typed> where 1 <= it.size <= 20, "must have 1 to 20 names"
type Names = List<Typed> where it.size <= 20, "must have at most 20 names"

data NewTrack is Json {
  title: Typed,
  artists: Artists,
  guests: Names = [],
  tags: Names = [],
  energy: Energy,
  seconds: Length,
}

fn put_track(caller: Staff<Text>, request: Request, id: TrackId, new: NewTrack) -> Response {
  track = Track {
    title: Name(new.title),
    artists: names.distinct(new.artists),
    guests: names.distinct(new.guests),
    tags: names.distinct(new.tags),
    energy: new.energy,
    seconds: new.seconds,
  }

  database.write(request, caller, (state, _) => {
    status: u16 = if state.tracks.has(id) { 200 } else { 201 }
    state.tracks.put(id, track)
    http.json(status, json.encode(TrackView(id, track)))
  })
}
