// The stored data, and the rules that every change to it has to pass.
import server/saved_state { Tx }
import server/store
import ./access
import ./catalog { Tracks }

pub type State { pub tracks: Tracks = store.Table() }
pub State is store.Tables

pub const database = saved_state.Database<State>.new()

// Deletes a removed member's rows. The library calls it as that member.
pub fn State.remove_member(edit self, edit _tx: Tx, _member_id: Str) {
  State { tracks: _ } = self  // A new table won't compile until it's listed here.
}

pub State is saved_state.Stored {
  keeps_members = true

  fn rules(before: State, after: State, edit tx: Tx) {
    State { tracks } = after  // A new table won't compile until it's listed here.

    by_curator = tracks.all_changes(before.tracks, (_, _, _) => tx.role >= access.curator_role)
    tx.guard_rule("only a curator changes the catalog", by_curator)

    none_removed = tracks.all_changes(before.tracks, (_, _, track) => track is not none)
    tx.guard_rule("a track is never removed", none_removed)

    tx.guard_rule(
      "the catalog has room",
      tracks.size() <= catalog.max_tracks,
      message: "The catalog is full.",
    )

    few_versions = tracks.all_new_values(
      before.tracks,
      track => track.song,
      song => { tracks.count_by(it => it.song, song) <= catalog.max_versions },
    )

    tx.guard_rule("a song has room", few_versions, message: "That song has too many versions.")
  }
}
