// What a listener's reactions say about their taste.
import ./catalog { Track, Tracks }
import ./session { Play }

// What each reaction adds to the session's mood, and to the day's evidence of a lasting taste. A
// mood turns faster than it builds. For lasting taste, an early skip only cancels one completed
// play, or a listener who skips a lot would come to dislike their favorite genre.
pub table Signal | mood: Int | lasting: Int {
  early_skip     | -4        | -2
  late_skip      | -1        | -1
  completed      | 2         | 2
  replay         | 4         | 4
}

const early_seconds = 30
const closing_seconds = 15

// What a play has said so far. Later reports only add to the end of this list.
pub fn signals(play: Play) -> List<Signal> {
  // Only the first replay counts, so a track that's left on repeat doesn't drown out the rest.
  var found: List<Signal> = if play.replays > 0 { [:replay] } else { [] }
  match play.outcome {
    some(:completed) => found.push(:completed)
    some(:skipped(at)) => found.push(skip_signal(play, at))
    some(:interrupted) | none => {}
  }

  found
}

fn skip_signal(play: Play, at: Int) -> Signal {
  if play.replays > 0 { return :completed }  // They had already heard it through.

  // A player that crossfades reports a skip as each track ends.
  if play.seconds - at <= closing_seconds and 10 * at >= 9 * play.seconds { return :completed }
  if at < early_seconds and 2 * at < play.seconds { :early_skip } else { :late_skip }
}

// The things that a listener can have a taste for. The session avoids one whose mood has fallen
// to `avoided_at`. A tag covers a lot of music, so one early skip isn't enough for that.
// `weight` is how much each one counts toward a track's appeal.
pub table Kind | avoided_at: Int | weight: Int {
  track        | -4              | 3
  artist       | -4              | 5
  tag          | -8              | 10
}

// Visits everything that a reaction to this track reflects on. Guests aren't held responsible.
pub fn each_feature(id: Str, track: Track, visit: fn(Kind, Str)) {
  visit(:track, id)
  for artist in track.artists { visit(:artist, artist.key) }
  for tag in track.tags { visit(:tag, tag.key) }
}

// A number for each feature that the listener has reacted to.
pub type Scores { by_kind: [Map<Text, Int>; 3] = [Map(), Map(), Map()] }

pub fn Scores.new() -> Scores { Scores {} }

pub fn Scores.of(self, kind: Kind, key: Str) -> Int { @by_kind[Int(kind)].get(key) else 0 }

pub fn Scores.has(self, kind: Kind, key: Str) -> Bool { @by_kind[Int(kind)].has(key) }

pub fn Scores.keys(self, kind: Kind) -> List<Text> { @by_kind[Int(kind)].keys() }

pub spec fn Scores.agrees_on(self, other: Scores, kind: Kind) -> Bool {
  identical(@by_kind[Int(kind)], other.by_kind[Int(kind)])
}

pub fn Scores.set(edit self, kind: Kind, key: Str, score: Int) { @by_kind[Int(kind)][key] = score }

pub fn Scores.list(self) -> List<(Kind, Text, Int)> {
  Kind.all.flat_map(kind => @by_kind[Int(kind)].map((key, score) => (kind, key, score)))
}

const seed_mood = 4

// A mood is capped, so that a few skips can turn it however long it has been building.
const max_mood = 8

// The taste of one session, which is worked out from its plays alone.
pub fn mood(tracks: Tracks, plays: [Play]) -> Scores {
  var scores = Scores()
  for at, play in plays {
    track = catalog.played(tracks, play.track)
    if at == 0 { nudge(edit scores, play.track, track, seed_mood) }
    for signal in signals(play) { nudge(edit scores, play.track, track, signal.mood) }
  }

  scores
}

fn nudge(edit scores: Scores, id: Str, track: Track, amount: Int) {
  each_feature(id, track, (kind, key) => {
    scores.set(kind, key, (scores.of(kind, key) + amount).clamp(-max_mood, max_mood))
  })
}
