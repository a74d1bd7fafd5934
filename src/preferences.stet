// What a pick should be like, and the order in which that's given up when choices run out.

// The first is the first to give way.
pub type Preference = discovery | rest | variety | energy | mood | ending | no_repeats | dislikes

// How far a track is from meeting each preference. 0 meets it.
pub data Misses {
  discovery: Int = 0,
  rest: Int = 0,
  variety: Int = 0,
  energy: Int = 0,
  mood: Int = 0,
  ending: Int = 0,
  no_repeats: Int = 0,
  dislikes: Int = 0,
}

pub fn Misses.of(self, preference: Preference) -> Int {
  match preference {
    :discovery => @discovery
    :rest => @rest
    :variety => @variety
    :energy => @energy
    :mood => @mood
    :ending => @ending
    :no_repeats => @no_repeats
    :dislikes => @dislikes
  }
}

pub fn Misses.relaxed(self) -> List<Preference> {
  claim every preference: Preference { result.has(preference) == (@of(preference) > 0) }

  Preference.all.filter(preference => @of(preference) > 0)
}

// A preference gives way only for the sake of one that's later in the order.
pub spec fn Misses.outranks(self, other: Misses) -> Bool {
  opaque
  every given_up: Preference {
    if other.of(given_up) < @of(given_up) {
      any kept: Preference { Int(kept) > Int(given_up) and @of(kept) < other.of(kept) }
    }
  }
}

// `appeal` is how well the track suits the listener's tastes. It only settles ties.
pub data Candidate { id: Text, misses: Misses, appeal: Int }

pub fn best(candidates: [Candidate]) -> Candidate? {
  claim (result is none) == candidates.is_empty()
  claim if result is some(chosen) { candidates.has(chosen) }
  claim if result is some(chosen) {
    every other in candidates { chosen.misses.outranks(other.misses) }
  }

  candidates.min_by(candidate => {
    Misses { discovery, rest, variety, energy, mood, ending, no_repeats, dislikes } =
      candidate.misses
    (dislikes, no_repeats, ending, mood, energy, variety, rest, discovery, -candidate.appeal)
  })
}

// The claims compare preferences by their positions, so this holds those to README.md's order.
expect Preference.all.map(preference => preference.name).join(" ")
  == "discovery rest variety energy mood ending no_repeats dislikes"
