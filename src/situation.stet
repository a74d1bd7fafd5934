// What's known of a listener at the moment of a pick, and how a track measures up to it.
import ./catalog { Track, Tracks }
import ./ending { Outlook }
import ./explanation { Reason }
import ./lasting
import ./preferences { Misses }
import ./session { Play }
import ./taste { Kind, Scores }

pub const max_energy_step = 15
const tracks_between_artist = 2
const discovery_every = 4

pub data Situation {
  mood: Scores,
  lasting: Scores,
  times_played: Map<Text, Int>,
  recent_artists: Set<Text>,
  last_energy: Int,
  enjoyed_energy: Int,  // of the latest track that wasn't skipped, or else the seed
  wants_discovery: Bool,
  seconds_left: Int,
  outlook: Outlook,
}

pub fn Situation.new(
  tracks: Tracks,
  take lasting_taste: Scores,
  plays: [Play],
  seconds_left: Int,
  take outlook: Outlook,
) -> Situation {
  require not plays.is_empty()

  var times_played = Map<Text, Int>(), recent_artists = Set<Text>()
  for play in plays { times_played.increment(play.track) }
  for play in plays.last_items(tracks_between_artist) {
    for artist in catalog.played(tracks, play.track).artists { recent_artists.add(artist.key) }
  }

  enjoyed = plays.last_where(play => taste.signals(play).has(:completed)) else plays[0]
  Situation {
    mood: taste.mood(tracks, plays),
    lasting: lasting_taste,
    times_played,
    recent_artists,
    last_energy: catalog.played(tracks, plays[plays.size - 1].track).energy,
    enjoyed_energy: catalog.played(tracks, enjoyed.track).energy,
    wants_discovery: (plays.size + 1) % discovery_every == 0,
    seconds_left,
    outlook,
  }
}

pub table Familiarity | discovery_miss: Int {
  new_artist          | 0
  new_track           | 1
  heard               | 2
}

pub fn Situation.familiarity(self, id: Str, track: Track) -> Familiarity {
  if @has_heard(:track, id) { return :heard }
  if track.artists.any(artist => @has_heard(:artist, artist.key)) {
    :new_track
  } else {
    :new_artist
  }
}

fn Situation.has_heard(self, kind: Kind, key: Str) -> Bool {
  @mood.has(kind, key) or @lasting.has(kind, key)
}

// Returns how far the track is from each preference, and its appeal.
pub fn Situation.judge(self, id: Str, track: Track) -> (Misses, Int) {
  var appeal = -(track.energy - @enjoyed_energy).abs()
  var misses = Misses {
    discovery: if @wants_discovery { @familiarity(id, track).discovery_miss } else { 0 },
    variety: if track.artists.any(artist => @recent_artists.has(artist.key)) { 1 } else { 0 },
    energy: max((track.energy - @last_energy).abs() - max_energy_step, 0),
    ending: @outlook.minutes_off(@seconds_left - track.seconds),
    no_repeats: @times_played.get(id) else 0,
  }

  taste.each_feature(id, track, (kind, key) => {
    (mood, strength) = (@mood.of(kind, key), @lasting.of(kind, key))
    appeal += kind.weight * (2 * mood + strength)
    if mood <= kind.avoided_at { misses.mood = 1 }

    // A listener who chose or enjoyed it today is in the mood for it, whatever they usually think.
    if lasting.is_dislike(strength) and mood <= 0 { misses.dislikes = 1 }
  })

  (misses, appeal)
}

// What speaks for this track.
pub fn Situation.reasons(self, id: Str, track: Track) -> List<Reason> {
  var reasons = List<Reason>()
  match @familiarity(id, track) {
    :new_artist => reasons.push(:new_artist)
    :new_track => reasons.push(:new_track)
    :heard => {}
  }

  if best_liked(@mood, id, track, at_least: 1) is some(name) { reasons.push(:mood(name)) }

  // A strength of 1 may have come from this session alone, which is only a mood so far.
  if best_liked(@lasting, id, track, at_least: 2) is some(name) { reasons.push(:lasting(name)) }
  reasons.push(:energy(from: @last_energy, to: track.energy))
  if (@seconds_left - track.seconds).abs() <= ending.tolerance { reasons.push(:ends_on_time) }
  reasons
}

// Of the features that score at least this much, the one that adds most to the track's appeal.
fn best_liked(scores: Scores, id: Str, track: Track, at_least: Int) -> Text? {
  var named: List<(Kind, Str, Str)> = [(:track, id, "this track")]
  for artist in track.artists { named.push((:artist, artist.key, artist.text)) }
  for tag in track.tags { named.push((:tag, tag.key, tag.text)) }
  named.retain(((kind, key, _)) => scores.of(kind, key) >= at_least)
  (_, _, name) = try named.max_by(((kind, key, _)) => kind.weight * scores.of(kind, key))
  name
}
