// The routes for what a listener keeps from one session to the next.
import error
import json { Json }
import server/http { Request, Response, SignedIn, WithSlashes }
import server/private_rows { Private }
import server/saved_state { Tx }
import server/verbs { Verbs }
import ./access { Viewer }
import ./catalog
import ./lasting
import ./names { Name, Typed }
import ./paging { Page, Wanted }
import ./state { database, removal_batch, State }

pub fn add_routes(edit router: http.Router<Text>) {
  router.read("GET /blocks", list_blocks)
  router.write("POST /blocks", block)
  router.write("DELETE /blocks/:artist*", unblock)
  router.write("DELETE /blocks", unblock_by_query)
  router.read("GET /taste", list_taste)
  router.write("DELETE /taste", forget_taste)
  router.read("GET /history", list_history)
  router.write("DELETE /history", forget_history)
  router.write("DELETE /history/:id", forget_track)
}

pub data BlockList is Json { artists: List<Text> }

fn list_blocks(caller: SignedIn<Text>, request: Request) -> BlockList {
  database.read(request, state => block_list(state, access.viewer_for(caller)))
}

pub fn block_list(state: State, viewer: Viewer) -> BlockList {
  BlockList { artists: access.blocks_of(state, viewer).artists.values() }
}

data NewBlock is Json { artist: Typed }

// The artist needn't be in the catalog yet.
fn block(caller: SignedIn<Text>, request: Request, new: NewBlock) -> Response {
  database.write(request, caller, (state, tx) => {
    add_block(edit state, access.writer_for(tx), new.artist)
    http.empty(204)
  })
}

spec fn is_blocked(state: State, viewer: Viewer, key: Str) -> Bool {
  access.stored_blocks(state, viewer).artists.has(key)
}

fn add_block(edit state: State, viewer: Viewer, artist: Str) {
  claim if access.stored_blocks(old state, viewer).artists.size < 2_000 { succeeds }
  claim if succeeds {
    every key: Text {
      is_blocked(state, viewer, key)
        == (is_blocked(old state, viewer, key) or key == names.key_of(artist))
    }
  }

  var blocked = access.blocks_of(state, viewer)
  blocked.add(Name(artist))
  state.blocks.put(viewer.id(), Private(viewer.id(), blocked))
}

fn unblock(caller: SignedIn<Text>, request: Request, artist: WithSlashes) -> Response {
  unblock_by_query(caller, request, Lifting { artist: artist.text })
}

data Lifting is http.Query { artist: Text }

// A path can't hold every name, since the server refuses one with a control character, "." or "..".
fn unblock_by_query(caller: SignedIn<Text>, request: Request, wanted: Lifting) -> Response {
  database.write(request, caller, (state, tx) => {
    lift_block(edit state, access.writer_for(tx), wanted.artist)
    http.empty(204)
  })
}

fn lift_block(edit state: State, viewer: Viewer, artist: Str) {
  claim succeeds == is_blocked(old state, viewer, names.key_of(artist))
  claim every key: Text {
    is_blocked(state, viewer, key)
      == (is_blocked(old state, viewer, key) and key != names.key_of(artist))
  }

  var blocked = access.blocks_of(state, viewer)
  _ = error.found(blocked.artists.swap_remove(names.key_of(artist)))
  state.blocks.put(viewer.id(), Private(viewer.id(), blocked))
}

data TasteView is Json { kind: Text, name: Text, strength: Int, disliked: Bool }

fn list_taste(caller: SignedIn<Text>, request: Request, wanted: Wanted) -> Page<TasteView> {
  database.read(request, state => {
    viewer = access.viewer_for(caller)
    rows = state.tastes.all().under(viewer.id())
    Page(rows.page(wanted.from, wanted.limit, ((_, kind, name), row) => {
      strength = viewer.open(row).strength()
      TasteView { kind, name, strength, disliked: lasting.is_dislike(strength) }
    }))
  })
}

data HeardView is Json { track: Text, title: Text, artists: List<Text>, heard_at: Moment }

fn list_history(caller: SignedIn<Text>, request: Request, wanted: Wanted) -> Page<HeardView> {
  database.read(request, state => {
    viewer = access.viewer_for(caller)
    rows = state.history.all_by(it => it.listener_and_time).under(viewer.id()).reversed()
    Page(rows.page(wanted.from, wanted.limit, ((_, id), row) => {
      track = catalog.played(state.tracks, id)
      HeardView {
        track: id,
        title: track.title.text,
        artists: names.texts(track.artists),
        heard_at: viewer.open(row).at,
      }
    }))
  })
}

fn forget_track(caller: SignedIn<Text>, request: Request, id: Str) -> Response {
  database.write(request, caller, (state, tx) => {
    key = access.writer_for(tx).key(id)
    if not state.history.has(key) { fail error.not_found() }
    state.history.remove(key)
    http.empty(204)
  })
}

type Forgetting = history | taste_and_history

fn forget_history(caller: SignedIn<Text>, request: Request) -> Response {
  forget(caller, request, :history)
}

fn forget_taste(caller: SignedIn<Text>, request: Request) -> Response {
  forget(caller, request, :taste_and_history)
}

// Many rows go in batches, and only the last is the write that uses up an idempotency key. So a
// request that was cut short runs again. That write is tried before each batch, since it's also
// what answers a repeat.
fn forget(caller: SignedIn<Text>, request: Request, what: Forgetting) -> Response {
  loop {
    response = database.write(request, caller, (state, tx) => {
      if has_several_batches(state, tx, what) {
        tx.rollback()  // This and the refusal let the request write again.
        return http.empty(409)
      }

      forget_batch(edit state, tx, what)
      http.empty(204)
    })

    if response.status != 409 { return response }

    // A twin of this request may have finished since, and then what's there is newer than both.
    database.change(caller, (state, tx) => {
      if has_several_batches(state, tx, what) { forget_batch(edit state, tx, what) }
    })
  }
}

fn has_several_batches(state: State, tx: Tx, what: Forgetting) -> Bool {
  state.history.count_under(tx.user_id) > removal_batch
    or (what is :taste_and_history and state.tastes.count_under(tx.user_id) > removal_batch)
}

fn forget_batch(edit state: State, tx: Tx, what: Forgetting) {
  _ = state.history.remove_range(:under(tx.user_id), limit: removal_batch)
  if what is :taste_and_history {
    _ = state.tastes.remove_range(:under(tx.user_id), limit: removal_batch)
  }
}
