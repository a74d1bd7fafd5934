// What's known of a listener at the moment of a pick, and how a track measures up to it.
import ./catalog { Track, Tracks }
import ./ending { Filler, Outlook }
import ./explanation { Reason }
import ./lasting
import ./limits { Limits }
import ./names { Name }
import ./preferences { Misses, Preference }
import ./recall { Recall }
import ./session { Play }
import ./taste { Kind, Scores }

pub const max_energy_step = 15
const tracks_between_artist = 2
const discovery_every = 4

pub data Situation {
  mood: Scores,
  lasting: Scores,
  recall: Recall,
  times_played: Map<Text, Int>,
  played_artists: Set<Text>,
  recent_artists: Set<Text>,
  last_energy: Int,
  enjoyed_energy: Int,  // of the latest track that counts as completed, or else the seed
  wants_discovery: Bool,
  seconds_left: Int,
  outlook: Outlook,
}

pub spec fn is_by(tracks: Tracks, id: Str, key: Str) -> Bool {
  tracks.row(id) is some(track) and any artist in track.artists { artist.key == key }
}

pub fn Situation.new(
  tracks: Tracks,
  allowed: Limits,
  take lasting_taste: Scores,
  take recall: Recall,
  plays: [Play],
  seconds_left: Int,
) -> Situation {
  require not plays.is_empty()

  claim identical(result.mood, taste.mood(tracks, plays))
  claim identical(result.lasting, old lasting_taste)
  claim identical(result.recall, old recall)
  claim result.seconds_left == seconds_left
  claim result.wants_discovery == (plays.size % 4 == 3)
  claim result.last_energy == tracks.row(plays[plays.size - 1].track)?.energy
  claim every id: Text {
    (result.times_played.get(id) else 0) == plays.count(play => play.track == id)
  }

  claim every key: Text {
    result.played_artists.has(key) == any play in plays { is_by(tracks, play.track, key) }
  }

  claim every key: Text {
    result.recent_artists.has(key)
      == any play in plays.last_items(2) { is_by(tracks, play.track, key) }
  }

  var times_played = Map<Text, Int>()
  for play in plays { times_played.increment(play.track) }

  enjoyed = plays.last_where(play => taste.signals(play).has(:completed)) else plays[0]
  var known = Situation {
    mood: taste.mood(tracks, plays),
    lasting: lasting_taste,
    recall,
    times_played,
    played_artists: artists_of(tracks, plays),
    recent_artists: artists_of(tracks, plays.last_items(tracks_between_artist)),
    last_energy: catalog.played(tracks, plays[plays.size - 1].track).energy,
    enjoyed_energy: catalog.played(tracks, enjoyed.track).energy,
    wants_discovery: (plays.size + 1) % discovery_every == 0,
    seconds_left,
    outlook: Outlook([], seconds_left),
  }

  known.outlook = Outlook(known.fillers(tracks, allowed), seconds_left)
  known
}

// The ending gives way before a dislike is played, so it only counts on those if there's no other.
fn Situation.fillers(self, tracks: Tracks, allowed: Limits) -> List<Filler> {
  var welcome = List<Filler>(), disliked = List<Filler>()
  for row in tracks.all() {
    (id, track) = (row.key(), row.value())
    if allowed.allow(track) and ending.is_worth_playing(track.seconds, @seconds_left) {
      edit fillers = if @feeling_for(id, track).is_disliked { disliked } else { welcome }
      fillers.push(Filler { seconds: track.seconds, times_played: @times_played.get(id) else 0 })
    }
  }

  if welcome.is_empty() { disliked } else { welcome }
}

fn artists_of(tracks: Tracks, plays: [Play]) -> Set<Text> {
  claim every key: Text {
    result.has(key) == any play in plays { is_by(tracks, play.track, key) }
  }

  var found = Set<Text>()
  for play in plays {
    spec earlier = found
    artists = catalog.played(tracks, play.track).artists
    for i, artist in artists {
      invariant every key: Text {
        found.has(key) == (earlier.has(key) or any done in artists[..i] { done.key == key })
      }

      found.add(artist.key)
    }
  }

  found
}

pub table Familiarity | discovery_miss: Int {
  new_artist          | 0
  new_track           | 1
  heard               | 2
}

pub fn Situation.familiarity(self, id: Str, track: Track) -> Familiarity {
  if @recall.has_track(id) { return :heard }
  if not track.artists.any(artist => @has_heard_artist(artist.key)) { return :new_artist }
  if @recall.has_song(track.song) { :heard } else { :new_track }
}

fn Situation.has_heard_artist(self, key: Str) -> Bool {
  @played_artists.has(key) or @lasting.has(:artist, key)
}

// How far a track is from a preference, in README.md's words and numbers.
pub spec fn Situation.stated_miss(self, id: Str, track: Track, preference: Preference) -> Int {
  match preference {
    :discovery if not @wants_discovery => 0
    :discovery if @recall.has_track(id) => 2
    :discovery
      if every artist in track.artists {
        not @played_artists.has(artist.key) and not @lasting.has(:artist, artist.key)
      } => 0
    :discovery => if @recall.has_song(track.song) { 2 } else { 1 }
    :rest => @recall.rest_left(track.song)
    :variety => one_if(any artist in track.artists { @recent_artists.has(artist.key) })
    :energy => max(max(track.energy - @last_energy, @last_energy - track.energy) - 15, 0)
    :mood => one_if(
      @mood.of(:track, id) <= -4
        or (any artist in track.artists { @mood.of(:artist, artist.key) <= -4 })
        or any tag in track.tags { @mood.of(:tag, tag.key) <= -8 }
    )
    :ending => @outlook.minutes_off(track.seconds)
    :no_repeats => @times_played.get(id) else 0
    :dislikes => one_if(
      @is_shunned(:track, id)
        or (any artist in track.artists { @is_shunned(:artist, artist.key) })
        or any tag in track.tags { @is_shunned(:tag, tag.key) }
    )
  }
}

spec fn one_if(is_missed: Bool) -> Int {
  if is_missed { 1 } else { 0 }
}

spec fn Situation.is_shunned(self, kind: Kind, key: Str) -> Bool {
  @lasting.of(kind, key) <= -3 and @mood.of(kind, key) <= 0
}

// Returns how far the track is from each preference, and its appeal.
pub fn Situation.judge(self, id: Str, track: Track) -> (Misses, Int) {
  claim every preference: Preference {
    result.0.of(preference) == @stated_miss(id, track, preference)
  }

  feeling = @feeling_for(id, track)
  misses = Misses {
    discovery: if @wants_discovery { @familiarity(id, track).discovery_miss } else { 0 },
    rest: @recall.rest_left(track.song),
    variety: if track.artists.any(artist => @recent_artists.has(artist.key)) { 1 } else { 0 },
    energy: max((track.energy - @last_energy).abs() - max_energy_step, 0),
    mood: if feeling.is_avoided { 1 } else { 0 },
    ending: @outlook.minutes_off(track.seconds),
    no_repeats: @times_played.get(id) else 0,
    dislikes: if feeling.is_disliked { 1 } else { 0 },
  }

  (misses, feeling.appeal)
}

// What the listener's mood and lasting taste say about a track's features so far.
data Feeling { appeal: Int, is_avoided: Bool = false, is_disliked: Bool = false }

fn Situation.feeling_for(self, id: Str, track: Track) -> Feeling {
  claim one_if(result.is_avoided) == @stated_miss(id, track, :mood)
  claim one_if(result.is_disliked) == @stated_miss(id, track, :dislikes)

  var feeling = Feeling { appeal: -(track.energy - @enjoyed_energy).abs() }
  @weigh(:track, id, edit feeling)
  @weigh_all(:artist, track.artists, edit feeling)
  @weigh_all(:tag, track.tags, edit feeling)
  feeling
}

fn Situation.weigh(self, kind: Kind, key: Str, edit feeling: Feeling) {
  (mood, strength) = (@mood.of(kind, key), @lasting.of(kind, key))
  feeling.appeal += kind.weight * (2 * mood + strength)
  if mood <= kind.avoided_at { feeling.is_avoided = true }

  // A listener who chose or enjoyed it today is in the mood for it, whatever they usually think.
  if lasting.is_dislike(strength) and mood <= 0 { feeling.is_disliked = true }
}

fn Situation.weigh_all(self, kind: Kind, names: [Name], edit feeling: Feeling) {
  claim feeling.is_avoided
    == (old feeling.is_avoided or any name in names { @mood.of(kind, name.key) <= kind.avoided_at })
  claim feeling.is_disliked
    == (old feeling.is_disliked or any name in names { @is_shunned(kind, name.key) })

  for name in names { @weigh(kind, name.key, edit feeling) }
}

// What speaks for this track.
pub fn Situation.reasons(self, id: Str, track: Track) -> List<Reason> {
  claim result.has(:new_artist) == (@familiarity(id, track) is :new_artist)
  claim result.has(:new_track) == (@familiarity(id, track) is :new_track)

  var reasons = List<Reason>()
  match @familiarity(id, track) {
    :new_artist => reasons.push(:new_artist)
    :new_track => reasons.push(:new_track)
    :heard => {}
  }

  if best_liked(@mood, id, track, at_least: 1) is some(name) { reasons.push(:mood(name)) }

  // Two steps may be minutes apart, as one of a taste's days ends. Three have a whole day between
  // the first and the last.
  if best_liked(@lasting, id, track, at_least: 3) is some(name) { reasons.push(:lasting(name)) }
  reasons.push(:energy(from: @last_energy, to: track.energy))
  if (@seconds_left - track.seconds).abs() <= ending.tolerance { reasons.push(:ends_on_time) }
  reasons
}

// Of the features that score at least this much, the one that adds most to the track's appeal.
fn best_liked(scores: Scores, id: Str, track: Track, at_least: Int) -> Text? {
  var named: List<(Kind, Str, Str)> = [(:track, id, "this track")]
  for artist in track.artists { named.push((:artist, artist.key, artist.text)) }
  for tag in track.tags { named.push((:tag, tag.key, tag.text)) }
  named.retain(((kind, key, _)) => scores.of(kind, key) >= at_least)
  (_, _, name) = try named.max_by(((kind, key, _)) => kind.weight * scores.of(kind, key))
  name
}
