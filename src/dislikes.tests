// Compares a tag's lasting taste with the rules on dislikes in README.md and NOTES.md, which are
// written out again here, for a listener who mostly skips.
import server/private_rows { Private }
import ./access
import ./catalog { Track }
import ./lasting { Leaning, Strength }
import ./names { Name }
import ./reporting
import ./samples
import ./session { Report }
import ./starting
import ./state { State, TasteKey }

// Each is drawn by its index, so that what's listed more often comes up more often.
const reports: List<(Report, Int)> = [
  (:skip(2), -2),
  (:skip(2), -2),
  (:skip(2), -2),
  (:skip(100), -1),
  (:skip(100), -1),
  (:skip(200), 2),
  (:complete, 2),
  (:replay, 4),
]

const credits: List<List<Text>> = [
  ["jo"],
  ["jo"],
  ["JO "],
  ["jo", "flo"],
  ["jo", "cy"],
  ["jo"],
  ["flo", "jo"],
  ["cy"],
]

const pauses: List<Duration> = [0h, 0h, 1h, 19h, 20h, 20h, 24h, 40h]
const privacies: List<Bool> = [false, false, false, false, false, false, false, true]

type Index = Int where 0 <= it < 8

data Step { report: Index, credit: Index, pause: Index, privacy: Index }

data Model {
  settled: Int,
  day_began: Moment = Moment.epoch(),
  evidence: Int = 0,
  fell_at: Moment? = none,  // none for a fall under an earlier release
  skipped: Set<Text> = Set(),
}

fn Model.strength(self) -> Int {
  (@settled + if @evidence.abs() >= 2 { @evidence.sign() } else { 0 }).clamp(-5, 5)
}

fn Model.react(edit self, evidence: Int, artist: Str, now: Moment) {
  before = @strength()
  if now - @day_began >= 20h { (@settled, @day_began, @evidence) = (before, now, 0) }
  @evidence += evidence
  if before >= 0 and @strength() < 0 { (@fell_at, @skipped) = (now, Set()) }
  if evidence < 0 { @skipped.add(artist.trim().lower_ascii()) }
  if before == -2 and @strength() == -3 and @fell_at is some(fell_at) {
    if @skipped.size < 2 or now - fell_at < 40h { @evidence -= evidence }
  }
}

// The tag starts as an earlier release saved it.
test "a tag becomes a dislike just when a plain model says so" (
  saved: Strength,
  steps: [Step; 24],
) {
  var state = State(), model = Model { settled: saved }, now = Moment.epoch()
  ann = samples.ann()
  key: TasteKey = ("ann", "tag", "folk")
  state.tastes.put(key, Private("ann", Leaning { settled: saved, day_began: now }))
  for at, step in steps {
    now += pauses[step.pause]
    is_private = privacies[step.privacy]
    state.tracks.put("a", samples.track("Someone else"))
    _ = starting.start(edit state, ann, "{at}", "a", :minutes(60), is_private, 1, 48)

    // A curator changes the credits as the track plays.
    artists = credits[step.credit].map(name => Name(name))
    state.tracks.put("a", Track { ..samples.track("a"), artists, guests: [Name("{at}")] })
    (reported, evidence) = reports[step.report]
    reporting.report(edit state, ann, "{at}", 1, reported, now)

    if not is_private { model.react(evidence, credits[step.credit][0], now) }
    expect access.leaning_in(ann, state.tastes.get(key), now).strength() == model.strength()
  }
}
