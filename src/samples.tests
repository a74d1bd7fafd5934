// Values that several modules' tests share.
import server/saved_state
import ./access { Viewer }
import ./catalog { Energy, Length, Track }
import ./names { Name }
import ./session { Play, Session }

pub fn ann() -> Viewer {
  access.writer_for(saved_state.fake_tx("ann", Moment.epoch()))
}

pub fn track(artist: Str, tag: Str = "folk", energy: Energy = 50, seconds: Length = 200) -> Track {
  Track {
    title: Name("Song"),
    artists: [Name(artist)],
    guests: [],
    tags: [Name(tag)],
    energy,
    seconds,
    song: "{artist}'s song",
  }
}

pub fn session_from(seed: Str, is_private: Bool = false) -> Session {
  plays: List<Play> = [Play { track: seed, seconds: 200 }]
  Session { goal: :minutes(60), is_private, version_gap: 2, plays }
}
