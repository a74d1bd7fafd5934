// The routes for what a listener keeps from one session to the next.
import error
import json { Json }
import server/http { Request, Response, SignedIn, WithSlashes }
import server/private_rows { Private }
import server/verbs { Verbs }
import ./access
import ./lasting
import ./names { Name, Typed }
import ./paging { Page, Wanted }
import ./state { database }

pub fn add_routes(edit router: http.Router<Text>) {
  router.read("GET /blocks", list_blocks)
  router.write("POST /blocks", block)
  router.write("DELETE /blocks/:artist*", unblock)
  router.read("GET /taste", list_taste)
  router.write("DELETE /taste", forget_taste)
}

data BlockList is Json { artists: List<Text> }

fn list_blocks(caller: SignedIn<Text>, request: Request) -> BlockList {
  database.read(request, state => {
    BlockList { artists: access.blocks_of(state, access.viewer_for(caller)).artists.values() }
  })
}

data NewBlock is Json { artist: Typed }

// The artist needn't be in the catalog yet.
fn block(caller: SignedIn<Text>, request: Request, new: NewBlock) -> Response {
  database.write(request, caller, (state, tx) => {
    var blocked = access.blocks_of(state, access.writer_for(tx))
    blocked.add(Name(new.artist))
    state.blocks.put(tx.user_id, Private(tx.user_id, blocked))
    http.empty(204)
  })
}

fn unblock(caller: SignedIn<Text>, request: Request, artist: WithSlashes) -> Response {
  database.write(request, caller, (state, tx) => {
    var blocked = access.blocks_of(state, access.writer_for(tx))
    _ = error.found(blocked.artists.swap_remove(names.key_of(artist.text)))
    state.blocks.put(tx.user_id, Private(tx.user_id, blocked))
    http.empty(204)
  })
}

data TasteView is Json { kind: Text, name: Text, strength: Int, disliked: Bool }

fn list_taste(caller: SignedIn<Text>, request: Request, wanted: Wanted) -> Page<TasteView> {
  database.read(request, state => {
    viewer = access.viewer_for(caller)
    rows = state.tastes.all().under(viewer.id())
    Page(rows.page(wanted.from, wanted.limit, ((_, kind, name), row) => {
      strength = viewer.open(row).strength()
      TasteView { kind, name, strength, disliked: lasting.is_dislike(strength) }
    }))
  })
}

const forgetting_batch = 2_000

// A long history is too much for one change, which other writers would wait for.
fn forget_taste(caller: SignedIn<Text>) {
  loop {
    removed = database.change(caller, (state, tx) => {
      state.tastes.remove_range(:under(tx.user_id), limit: forgetting_batch).size
    })

    if removed < forgetting_batch { return }
  }
}
