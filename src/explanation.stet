// Why a track was picked. It's saved with the play, since tastes move on.
import ./preferences { Preference }

// `mood` and `lasting` name the track, artist or tag that counted most.
pub type Reason =
  | seed
  | new_artist
  | new_track
  | mood(Text)
  | lasting(Text)
  | energy(from: Int, to: Int)
  | ends_on_time
  | requested

pub data Explanation {
  reasons: List<Reason> = [:seed],
  relaxed: List<Preference> = [],  // in the order that they give way
}

pub fn Explanation.sentences(self) -> List<Text> {
  @reasons.map(reason => reason.sentence()) + @relaxed.map(preference => copy apology(preference))
}

fn Reason.sentence(self) -> Text {
  match self {
    :seed => "You started with this track."
    :new_artist => "This artist is new to you."
    :new_track => "You haven't heard this track before."
    :mood(name) => "You're in the mood for {name}."
    :lasting(name) => "You've liked {name} on more than one day."
    :energy(from, to) if from == to => "The energy stays at {to}."
    :energy(from, to) => "The energy goes from {from} to {to}."
    :ends_on_time => "It brings the session to its end on time."
    :requested => "You asked for this track."
  }
}

table apology(relaxed: Preference) -> Str {
  :discovery  => "A new artist was due, but none would fit."
  :rest       => "You heard this song lately, but nothing fresher would fit."
  :variety    => "This artist played a moment ago, but no other would fit."
  :energy     => "No gentler change of energy would fit."
  :mood       => "You've been skipping music like this, but nothing else would fit."
  :ending     => "The session may miss its end time, but no better length would fit."
  :no_repeats => "This has already played, but nothing fresh would fit."
  :dislikes   => "You usually skip music like this, but nothing else would fit."
}
