// When each listener last heard each track.
import server/private_rows { Private }
import server/store

// A listener, and a track's id. So a history never outgrows the catalog, and needs no quota.
pub type HistoryKey = (Text, Text)

pub data Heard { at: Moment }

pub data HistoryIndexes { listener_and_time: store.Index<(Text, Moment)> }

pub HistoryIndexes is store.Indexes<HistoryKey, Private<Heard>> {
  fn add_keys(edit self, key: HistoryKey, stored: Private<Heard>) {
    @listener_and_time.add((key.0, stored.read_for_index(@listener_and_time).at))
  }
}

pub type History = store.Table<HistoryKey, Private<Heard>, store.InMemory, HistoryIndexes>
