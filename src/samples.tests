// Values that several modules' tests share.
import ./catalog { Energy, Length, Track }
import ./names { Name }

pub fn track(artist: Str, tag: Str = "folk", energy: Energy = 50, seconds: Length = 200) -> Track {
  Track {
    title: Name("Song"),
    artists: [Name(artist)],
    guests: [],
    tags: [Name(tag)],
    energy,
    seconds,
    song: "{artist}'s song",
  }
}
