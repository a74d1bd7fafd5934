// How sessions look in JSON.
import format { Flat }
import json { Json }
import ./catalog { Tracks }
import ./curation { TrackView }
import ./playback { Answer, Playing }
import ./session { Play, Session }
import ./taste

pub data SessionSummary is Json {
  id: Text,
  seed: Text,
  minutes: Int?,
  ends_at: Moment?,
  private: Bool,
  version_gap: Int,
  rest_hours: Int,
  seconds_heard: Int,
  finished: Bool,
  request: Text?,
}

pub fn SessionSummary.new(id: Str, shown: Session) -> SessionSummary {
  SessionSummary {
    id,
    seed: shown.plays[0].track,
    minutes: if shown.goal is :minutes(minutes) { minutes } else { none },
    ends_at: if shown.goal is :until(ends_at) { ends_at } else { none },
    private: shown.is_private,
    version_gap: shown.version_gap,
    rest_hours: shown.rest_hours,
    seconds_heard: shown.seconds_heard(),
    finished: shown.is_finished,
    request: shown.request,
  }
}

pub data SessionView is Json {
  summary: Flat<SessionSummary>,
  plays: List<PlayView>,
  mood: List<MoodView>,
}

pub data MoodView is Json { kind: Text, name: Text, score: Int }

pub fn SessionView.new(tracks: Tracks, id: Str, shown: Session) -> SessionView {
  SessionView {
    summary: Flat(SessionSummary(id, shown)),
    plays: List.filled_by(shown.plays.size, at => PlayView(at + 1, shown.plays[at])),
    mood: taste.mood(tracks, shown.plays)
      .list()
      .map(((kind, name, score)) => MoodView { kind: kind.name, name, score }),
  }
}

pub data PlayView is Json {
  number: Int,
  track: Text,
  why: List<Text>,
  relaxed: List<Text>,
  outcome: Text?,
  replays: Int,
  seconds_heard: Int,
}

fn PlayView.new(number: Int, play: Play) -> PlayView {
  PlayView {
    number,
    track: play.track,
    why: play.why.sentences(),
    relaxed: relaxed_names(play),
    outcome: play.outcome.map(outcome => match outcome {
      :completed => "completed"
      :skipped(_) => "skipped"
      :interrupted => "interrupted"
    }),
    replays: play.replays,
    seconds_heard: play.seconds_heard(),
  }
}

pub type NextView = playing(PlayingView) | finished | nothing_to_play
pub NextView is Json { tag = :member("status") }

pub data PlayingView { number: Int, track: TrackView, why: List<Text>, relaxed: List<Text> }

pub fn NextView.new(answer: Answer) -> NextView {
  match answer {
    :playing(Playing { number, play, track }) => :playing(PlayingView {
      number,
      // Reports go by the length that it was picked with, even if a curator has edited that since.
      track: TrackView { ..TrackView(play.track, track), seconds: play.seconds },
      why: play.why.sentences(),
      relaxed: relaxed_names(play),
    })
    :finished => :finished
    :nothing_to_play => :nothing_to_play
  }
}

fn relaxed_names(play: Play) -> List<Text> {
  play.why.relaxed.map(preference => copy preference.name)
}
