// The routes for what a listener keeps from one session to the next.
import error
import json { Json }
import server/http { Request, Response, SignedIn, WithSlashes }
import server/private_rows { Private }
import server/verbs { Verbs }
import ./access
import ./names { Name, Typed }
import ./state { database }

pub fn add_routes(edit router: http.Router<Text>) {
  router.read("GET /blocks", list_blocks)
  router.write("POST /blocks", block)
  router.write("DELETE /blocks/:artist*", unblock)
}

data BlockList is Json { artists: List<Text> }

fn list_blocks(caller: SignedIn<Text>, request: Request) -> BlockList {
  database.read(request, state => {
    BlockList { artists: access.blocks_of(state, access.viewer_for(caller)).artists.values() }
  })
}

data NewBlock is Json { artist: Typed }

// The artist needn't be in the catalog yet.
fn block(caller: SignedIn<Text>, request: Request, new: NewBlock) -> Response {
  database.write(request, caller, (state, tx) => {
    var blocked = access.blocks_of(state, access.writer_for(tx))
    blocked.add(Name(new.artist))
    state.blocks.put(tx.user_id, Private(tx.user_id, blocked))
    http.empty(204)
  })
}

fn unblock(caller: SignedIn<Text>, request: Request, artist: WithSlashes) -> Response {
  database.write(request, caller, (state, tx) => {
    var blocked = access.blocks_of(state, access.writer_for(tx))
    _ = error.found(blocked.artists.swap_remove(names.key_of(artist.text)))
    state.blocks.put(tx.user_id, Private(tx.user_id, blocked))
    http.empty(204)
  })
}
