import server/store
import ./catalog { Energy, Length, Track }
import ./samples
import ./session { Outcome }

// A catalog, a listener, and a session that started from "seed", a folk track of energy 50.
data Studio { tracks: Tracks, listener: Listener, listening: Session }

fn Studio.new() -> Studio {
  var studio = Studio {
    tracks: store.Table(),
    listener: Listener { blocked: Blocks {}, lasting: Scores(), heard_at: Map() },
    listening: samples.session_from("seed"),
  }

  studio.add("seed", samples.track("Seed"))
  studio.listening.record(1, :complete)
  studio
}

// Each track is a song of its own.
fn Studio.add(edit self, id: Str, track: Track) { @tracks.put(id, Track { ..track, song: id }) }

fn Studio.hear(edit self, id: Str, track: Track, outcome: Outcome = :completed) {
  @add(id, track)
  @listening.plays.push(Play { track: id, seconds: track.seconds, outcome })
}

// The track is in the history, from this long before the pick.
fn Studio.remember(edit self, id: Str, track: Track, ago: Duration) {
  @add(id, track)
  @listener.heard_at[id] = Moment.epoch() - ago
}

fn Studio.withdraw(edit self, id: Str) {
  _ = @tracks.update(id, track => { track.is_withdrawn = true })
}

fn Studio.decision(self, luck_seed: Int = 0) -> Decision {
  decide(@tracks, @listener, @listening, Moment.epoch(), luck_seed)
}

fn Studio.pick(self) -> Text {
  :play(play) = @decision(each(0..5)) else panic("nothing was picked")
  play.track
}

test "the music follows the seed" {
  var studio = Studio()
  studio.add("jazz", samples.track("Ada", "jazz"))
  studio.add("folk", samples.track("Bix", "folk"))
  expect studio.pick() == "folk"
}

test "two early skips turn the session away, and two late ones don't" {
  var studio = Studio()
  at = each(5, 150)
  for id in ["x", "y"] { studio.hear(id, samples.track(id, "folk"), :skipped(at)) }
  studio.add("jazz", samples.track("Ada", "jazz"))
  studio.add("folk", samples.track("Bix", "folk"))
  expect studio.pick() == if at == 5 { "jazz" } else { "folk" }
}

test "the next pick is the same whether a track was completed or skipped at its end" (
  energies: [Energy; 4],
  luck_seed: Int,
) {
  picks = [Outcome.completed, :skipped(each(185, 200))].map(outcome => {
    var studio = Studio()
    studio.listening.goal = :until(Moment.epoch() + 1h)
    for at, energy in energies[1..] { studio.add("{at}", samples.track("{at}", "jazz", energy)) }
    studio.hear("x", samples.track("X", "jazz", energies[0]), outcome)
    studio.decision(luck_seed)
  })

  expect picks[0] == picks[1]
}

test "a replay draws more than a completed play" {
  var studio = Studio()
  studio.hear("x", samples.track("X", "soul"))
  studio.listening.plays[1].replays = 1
  studio.hear("y", samples.track("Y", "jazz"))
  studio.add("jazz", samples.track("Ada", "jazz"))
  studio.add("soul", samples.track("Bix", "soul"))
  expect studio.pick() == "soul"
}

test "lasting taste guides a session that hasn't said otherwise" {
  var studio = Studio()
  studio.listener.lasting.set(:tag, "soul", 3)
  studio.add("jazz", samples.track("Ada", "jazz"))
  studio.add("soul", samples.track("Bix", "soul"))
  expect studio.pick() == "soul"
}

test "a lasting dislike is set aside for a session that starts from it" {
  var studio = Studio()
  studio.listener.lasting.set(:tag, "folk", -5)
  studio.add("jazz", samples.track("Ada", "jazz"))
  studio.add("folk", samples.track("Bix", "folk"))
  expect studio.pick() == "folk"
}

test "every fourth track is by a new artist, or failing that is a new track" {
  var studio = Studio()
  for id in ["x", "y"] { studio.hear(id, samples.track(id)) }
  studio.listener.lasting.set(:artist, "ada", 5)
  studio.listener.lasting.set(:track, "favorite", 5)
  studio.add("favorite", samples.track("Ada"))
  studio.add("unheard", samples.track("Ada"))
  expect studio.pick() == "unheard"
  studio.add("stranger", samples.track("Bix", "jazz"))
  expect studio.pick() == "stranger"
  studio.hear("z", samples.track("z"))
  expect studio.pick() == "favorite"
}

test "an artist whose track was interrupted isn't new any more" {
  var studio = Studio()
  studio.hear("duet", samples.track("Ada"), :interrupted)
  studio.add("solo", samples.track("Ada"))
  :play(play) = studio.decision() else panic("nothing was picked")
  expect play.why.sentences()[0] == "You haven't heard this track before."
}

test "when energy has to jump, it takes the smallest jump" {
  var studio = Studio()
  studio.add("far", samples.track("Ada", "folk", energy: 100))
  studio.add("nearer", samples.track("Bix", "jazz", energy: 30))
  expect studio.pick() == "nearer"
}

test "preferences give way in the stated order" {
  var studio = Studio()
  studio.listening.rest_hours = 48
  studio.listener.lasting.set(:artist, "known", 0)
  studio.listener.lasting.set(:artist, "disliked", -3)
  studio.hear("skipped", samples.track("Skipped", "polka"), :skipped(1))
  for id in ["w", "x", "y", "z", "last"] { studio.hear(id, samples.track(id)) }
  for id in ["skipped", "w", "x", "y"] { studio.withdraw(id) }

  studio.add("perfect", samples.track("New", "jazz"))
  studio.add("familiar", samples.track("Known", "jazz"))
  studio.remember("resting", samples.track("Known"), 47h)
  studio.add("same-artist", samples.track("last"))
  studio.add("jump", samples.track("Loud", energy: 66))
  studio.add("off-mood", samples.track("Skipped"))
  studio.add("overlong", samples.track("Long", seconds: 3_000))
  studio.add("disliked", samples.track("Disliked"))
  for (id, relaxed) in [
    ("perfect", ""),
    ("familiar", "discovery"),
    ("resting", "discovery rest"),
    ("same-artist", "discovery variety"),
    ("jump", "energy"),
    ("off-mood", "discovery mood"),
    ("overlong", "ending"),
    ("seed", "discovery rest no_repeats"),
    ("disliked", "discovery dislikes"),
  ] {
    :play(play) = studio.decision() else panic("nothing was picked")
    expect play.track == id
    expect play.why.relaxed.map(preference => preference.name).join(" ") == relaxed
    studio.withdraw(id)
  }

  expect studio.decision() is :stuck
}

test "the last tracks are chosen to fit the time that's left" {
  var studio = Studio()
  studio.listening.goal = :until(Moment.epoch() + 600s)
  studio.add("leaves-a-gap", samples.track("Ada", "folk", seconds: 450))
  for id in ["fits", "fits-too"] { studio.add(id, samples.track(id, "jazz", seconds: 300)) }
  expect studio.pick() is "fits" | "fits-too"
}

test "the ending doesn't count on a short track that won't be played again" {
  var studio = Studio()
  studio.listening.goal = :until(Moment.epoch() + 560s)
  interlude = samples.track("Cy", "talk", energy: 0, seconds: 20)
  if each(false, true) {
    studio.hear("interlude", interlude)
    for id in ["x", "y"] { studio.hear(id, samples.track(id, seconds: 3_000)) }
  } else {
    studio.add("interlude", interlude)
  }

  studio.add("leaves-a-gap", samples.track("Ada", "folk", seconds: 420))
  studio.add("fits", samples.track("Bix", "jazz", seconds: 560))
  studio.withdraw("seed")
  expect studio.pick() == "fits"
}

type Standing = fresh | played | disliked
type Shelf = List<(Length, Standing)> where it.size <= 8
type LastStretch = Int where 91 <= it <= 900

// Whether some of these tracks, played once each, would end within 90 seconds of the goal.
fn can_fill(lengths: [Int], seconds_left: Int) -> Bool {
  first = lengths.first() else return seconds_left.abs() <= 90
  can_fill(lengths[1..], seconds_left) or can_fill(lengths[1..], seconds_left - first)
}

test "if fresh tracks can end a session on time, they do" (
  shelf: Shelf,
  stretch: LastStretch,
  luck_seed: Int,
) {
  var studio = Studio(), fresh = List<Int>(), seconds_left: Int = stretch
  for at, (drawn, standing) in shelf {
    track = samples.track("{at}", seconds: 1 + drawn * 97 % 700)
    studio.add("{at}", track)
    match standing {
      :fresh => fresh.push(track.seconds)
      :played => studio.hear("{at}", track)
      :disliked => studio.listener.lasting.set(:track, "{at}", -3)
    }
  }

  if not can_fill(fresh, seconds_left) { return }

  loop {
    studio.listening.goal = :until(Moment.epoch() + 1s * seconds_left)
    :play(play) = studio.decision(luck_seed) else break
    expect play.why.relaxed.all(missed => missed is not :ending | :no_repeats | :dislikes)
    studio.listening.plays.push(Play { ..play, outcome: :completed })
    seconds_left -= play.seconds
  }

  expect seconds_left.abs() <= 90
}

test "a session finishes once no track would bring it nearer its goal" {
  var studio = Studio()
  studio.add("next", samples.track("Ada", seconds: 200))
  seconds_left = each(-5_000, 90, 100, 101)
  studio.listening.goal = :until(Moment.epoch() + 1s * seconds_left)
  expect (studio.decision() is :finish) == (seconds_left <= 100)
}

test "a dislike plays only if the others would leave the session no nearer its goal" {
  var studio = Studio()
  studio.listening.goal = :until(Moment.epoch() + 301s)
  studio.listener.lasting.set(:artist, "ada", -3)
  studio.add("disliked", samples.track("Ada", seconds: 301))
  seconds = each(601, 602)
  studio.add("long", samples.track("Bix", seconds: seconds))
  expect studio.pick() == if seconds == 601 { "long" } else { "disliked" }
}

test "no disliked track, artist or tag fills the last five minutes" {
  var studio = Studio()
  seconds_left = each(200, 300, 301)
  studio.listening.goal = :until(Moment.epoch() + 1s * seconds_left)
  (kind, key) = each((Kind.track, "disliked"), (Kind.artist, "ada"), (Kind.tag, "polka"))
  studio.listener.lasting.set(kind, key, -3)
  studio.add("disliked", samples.track("Ada", "polka"))
  studio.add("long", samples.track("Bix", seconds: 2 * seconds_left))
  expect (studio.decision() is :finish) == (seconds_left <= 300)
}

test "a session finishes at 1,000 plays" {
  var studio = Studio()
  studio.listening.plays.grow_to(999, Play { track: "seed", seconds: 200, outcome: :skipped(0) })
  studio.add("next", samples.track("Ada"))
  expect studio.decision() is :play(_)
  studio.hear("last", samples.track("Bix"))
  expect studio.decision() is :finish
}

test "a pick says what counted for it, and what gave way" {
  var studio = Studio()
  studio.listening.goal = :until(Moment.epoch() + 210s)
  studio.listener.lasting.set(:artist, "ada", 3)
  studio.listener.lasting.set(:tag, "folk", 2)
  studio.add("next", samples.track("Ada", "Folk", energy: 70))
  :play(play) = studio.decision() else panic("nothing was picked")
  expect play.why.sentences() == [
    "You haven't heard this track before.",
    "You're in the mood for Folk.",
    "You've liked Ada on more than one day.",
    "The energy goes from 50 to 70.",
    "It brings the session to its end on time.",
    "No gentler change of energy would fit.",
  ]
}

test "a song rests until just that many hours after it was heard" {
  var studio = Studio()
  (rest_hours, early) = (each(0, 1, 48, 720), each(0s, 1us, 1s))
  studio.listening.rest_hours = rest_hours
  studio.remember("a", samples.track("A"), 1h * rest_hours - early)
  studio.add("b", samples.track("B", "jazz"))
  expect studio.pick() == if rest_hours == 0 or early == 0s { "a" } else { "b" }
}

test "the songs of this session come after all others, even if the clock was set back" {
  var studio = Studio()
  studio.listening.rest_hours = 720
  for id in ["x", "y"] {
    studio.hear(id, samples.track(id), each(:completed, :interrupted))
  }

  studio.tracks.put("live", Track { ..samples.track("Ada"), song: "seed" })
  studio.remember("future", samples.track("Bix", "jazz"), each(0h, -1h, -1_000_000h))
  expect studio.pick() == "future"
}

test "a track in the history isn't new, even with no taste for it and no rest" {
  var studio = Studio()
  studio.remember("a", samples.track("Bix"), 10_000h)
  :play(play) = studio.decision() else panic("nothing was picked")
  expect play.track == "a"
    and play.why.reasons.all(reason => reason is not :new_artist | :new_track)
}

test "when no artist is new, an unheard song comes before an unheard version" {
  var studio = Studio()
  for id in ["x", "y"] { studio.hear(id, samples.track(id)) }
  studio.listener.lasting.set(:artist, "ada", 0)
  studio.add("studio", samples.track("Ada"))
  studio.tracks.put("live", Track { ..samples.track("Ada"), song: "studio" })
  studio.add("unheard", samples.track("Ada", "jazz"))
  expect studio.pick() is "studio" | "live"

  if each(false, true) {
    studio.listener.lasting.set(:track, "studio", 0)
  } else {
    studio.listener.heard_at["studio"] = Moment.epoch()
  }

  expect studio.pick() == "unheard"
}
