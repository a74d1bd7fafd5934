# Personal radio

An HTTP service that turns one song into an hour of music. It chooses each track from the
listener's skips, replays and completed plays, tells a passing mood from a lasting dislike, and
says why it chose what it did. It only chooses: playing the audio is the client's job.

## Running it

    stet build
    ADMIN_NAME=admin ADMIN_PASSWORD='a long password' tmp/main

It listens on 127.0.0.1:8080 and saves its data in data/. HOST, PORT and DATA change those. In
another shell, supply two tracks and listen to them:

    field() { python3 -c "import json, sys; print(json.load(sys.stdin)['$1'])"; }
    api() { curl -s -X "$1" "127.0.0.1:8080$2" ${TOKEN:+-H "Authorization: Bearer $TOKEN"} ${3:+--json "$3"}; }

    TOKEN=$(api POST /login '{"name": "admin", "password": "a long password"}' | field token)
    api PUT /tracks/tide '{"title": "Tide", "artists": ["Ada"], "tags": ["folk"], "energy": 40, "seconds": 200}'
    api PUT /tracks/ember '{"title": "Ember", "artists": ["Bix"], "guests": ["Cy"], "tags": ["folk"], "energy": 48, "seconds": 230}'

    TOKEN=$(api POST /join '{"name": "ann", "password": "another password"}' | field token)
    ID=$(api POST /sessions '{"seed": "tide"}' | field id)
    api POST /sessions/$ID/next
    api POST /sessions/$ID/plays/1/complete
    api POST /sessions/$ID/next

The last reply is:

    {"status":"playing","number":2,"track":{"id":"ember",…},
     "why":["This artist is new to you.","You're in the mood for folk.","The energy goes from 40 to 48."],
     "relaxed":[]}

## Routes

All but /join, /login and /healthz need `Authorization: Bearer TOKEN`. A list of `items` takes
`limit` and `from`, which is the `next` of the page before.

| Listeners | |
|-|-|
| `POST /join`, `POST /login` | `{name, password}` gives a `token` |
| `POST /logout`, `DELETE /me` | Leaving deletes the listener's data, and may need `{password}` |
| `GET /tracks?search=`, `GET /tracks/:id`, `GET /tracks/:id/versions` | The catalog |
| `POST /sessions` | `{seed}`, and optionally `minutes` (60) or `ends_at`, `private` (false), `version_gap` (5) and `rest_hours` (48) |
| `POST /sessions/:id/next` | What to play now. `status` is `playing`, `finished` or `nothing_to_play` |
| `PUT /sessions/:id/request`, `DELETE /sessions/:id/request` | `{track}` asks for that one next, and `DELETE` takes it back |
| `POST /sessions/:id/plays/:number/complete` | The track played to its end |
| `POST /sessions/:id/plays/:number/skip` | `{at}` is how many seconds in |
| `POST /sessions/:id/plays/:number/replay` | The track was heard, and is wanted again |
| `GET /sessions`, `GET /sessions/:id`, `DELETE /sessions/:id` | A session shows its plays, its mood and any `request` |
| `GET /blocks`, `POST /blocks`, `DELETE /blocks/:artist` | `{artist}` blocks one by name |
| `DELETE /blocks?artist=` | Also lifts a block, and takes a name that a path can't hold, such as `..` |
| `GET /taste`, `DELETE /taste` | Shows or forgets lasting taste. Forgetting it empties the history too |
| `GET /history` | What's been heard, latest first. Each item has `track`, `title`, `artists` and `heard_at` |
| `DELETE /history/:id`, `DELETE /history` | Removes one track or all, and leaves tastes and sessions alone |

| Curators | |
|-|-|
| `PUT /tracks/:id` | `{title, artists, energy, seconds}`, and optionally `guests` and `tags`. Energy is 0 to 100 |
| `DELETE /tracks/:id` | Withdraws it, until it's put again |
| `PUT /tracks/:id/versions/:other` | Links two tracks, and all their versions, as one song |
| `DELETE /tracks/:id/versions` | Makes the track a song of its own |
| `PUT /curators/:name`, `DELETE /curators/:name` | The admin appoints or dismisses a curator |

A client asks `next`, plays that track, reports on it, and asks again. `next` gives the same track
until it's completed or skipped, so it's safe to repeat. To retry a report, either route for a
request, `DELETE /taste` or `DELETE /history` safely, send an `Idempotency-Key`. Once it has succeeded,
a repeat within a day gets the same reply and changes nothing.

The log says who made each write and by which route, and which track a curator changed. Nothing that a
listener does puts a track, a title, an artist or a tag in it. It leaves out a session's id too, since
anything can be sent as one.

## Asking for a track

A session holds one request, and a later one replaces it. An unknown track gets 404, and a withdrawn
track or a finished session 409. The track that's playing goes on. After that, `next` gives the
requested track in place of a pick, and the request is gone. No preference applies to it, and it plays
however long it is, even if the time is up. Asking teaches nothing, and the play counts like any other.

**A request waits while it has a blocked artist or guest, is withdrawn, or is within `version_gap` of a
version of its song, itself included.** Meanwhile the radio goes on as if there were none, so the
session can finish first, which drops the request. A session also still finishes at 1,000 plays.

## Names

Artists and tags are known by name. Blocks, search, picks and tastes all compare names like this:

- Case doesn't matter, and nor does whether an accent was typed as one character or two.
- `I`, `i`, `İ` (U+0130) and `ı` (U+0131) are one letter, and so is any of them followed by U+0307,
  the dot above. **So `Sila` and `Sıla` are one name.**
- `'`, U+2018, U+2019 and U+02BC are one character. So are `"`, U+201C and U+201D, and so are `-`,
  U+2010 to U+2015 and U+2212.
- Every Unicode white space is a space. A run counts as one, and those at either end don't count.
- Every character that has Unicode's Default_Ignorable_Code_Point property is ignored. That includes
  zero-width spaces and joiners, direction marks, the soft hyphen and variation selectors. A name with
  only these and spaces gets 400.

Any other difference makes a different name. **Every other accent matters, and so does leaving out a
mark:** blocking `Beyonce` doesn't block `Beyoncé`, and blocking `Guns N Roses` doesn't block
`Guns N' Roses`.

Tracks and the list of blocks show names as they were typed. Moods and lasting tastes show them in
lower case, with a plain `i`, and plain marks and spaces.

Data from an earlier release is brought under these rules as the server starts, and going back then
takes a backup. Of two lasting tastes that become one name, the one further from 0 is kept, or on a
tie the lower.

## How it chooses

A **pick** is a track that the radio chooses, so a seed or a request isn't one.

A reaction counts for the track, its artists and its tags:

| Reaction | This session's mood | The day's evidence of a lasting taste |
|-|-:|-:|
| Early skip: in the first 30 seconds, and the first half | -4 | -2 |
| Late skip | -1 | -1 |
| Completed | +2 | +2 |
| Replay | +4 | +4 |

A skip with 15 seconds or less left, and at least nine tenths of the track heard, counts as completed,
here and for later picks. The play still shows `skipped`, and the time heard is still `at`.

A mood runs from -8 to 8, starts at 4 for the seed, and ends with its session. A lasting taste runs
from -5 to 5, and takes one step on a day whose evidence reaches +2 or -2. At -3 it's a dislike, so
that takes at least three days, and never less than 40 hours from when it was last at 0 or above. A
private session uses lasting tastes, but doesn't change them.

**A tag only becomes a dislike once tracks by two different artists have been skipped** since it last
fell below 0, counting the skip that took it there and the one that's being reported. That goes by each
track's first artist, as credited at the skip. Early and late skips count, but not private ones, or those
that count as completed. Until then, a skip that would make the tag a dislike leaves it at -2.

A listener has room for 250,000 lasting tastes. If those that a report would add don't all fit, it adds
none of them, and still counts for the mood and for the tastes that are there. None is dropped for room.

Each accepted report also puts its track in the listener's **history**, where it's listed once, with
its latest time. Entries never expire, and there's room for the whole catalog. Withdrawn tracks and
blocked artists stay listed, and so does what a deleted session played. A private session reads the
history, but adds nothing to it.

A song is **resting** if any version of it has played in this session, or is in the history from less
than `rest_hours` ago. That's a whole number from 0 to 720, and with 0 no song rests. Links count as
they stand at the pick, and withdrawn versions count. A seed, the track that's playing and a replay are
never stopped for rest. **In a small catalog, a long rest can lead away from the seed's kind of music.**

A track counts as **heard** if it has played in this session, has a lasting taste or is in the history,
whatever `rest_hours` is. So do the other versions of its song, except an unheard one whose artists are
all new. An artist is new if they haven't played in this session, and have no lasting taste.

**These never give way:** no blocked artist or guest, no withdrawn track, and at least `version_gap`
tracks between two versions of a song. If they leave no track, the status is `nothing_to_play`, and
the session can go on once that changes. Nor is a track ever picked that's twice as long as the time
left, or longer, since stopping would be as near the goal. If that leaves none, the session finishes.
With 300 seconds or less left, it also finishes rather than give up `dislikes`, below.

**These preferences give way in this order,** and a pick's `relaxed` lists those that it misses:

1. `discovery`: every fourth track is by an artist who is new to the listener, or else is a new track.
2. `rest`: no resting song, or else the one with the fewest hours of rest left, rounded up, going by
   the version that was heard last. This session's songs come after all others, and tie.
3. `variety`: no artist from the last two tracks.
4. `energy`: it changes by 15 at most, or else by as little as possible.
5. `mood`: no track or artist whose mood is -4 or less, and no tag at -8.
6. `ending`: the session can still end within 90 seconds of its goal. That's an estimate, which looks
   15 minutes past the pick, and counts on no repeat or dislike while other tracks can fill the time.
7. `no_repeats`: no track that this session has played, or else the least played.
8. `dislikes`: no lasting dislike, unless the session's mood for it is above 0.

Among the tracks that do equally well, it picks by a sum of mood, lasting taste at half that weight,
nearness to the energy that was last enjoyed, and a little chance.

## What's proved, and what's tested

The proofs are about the functions that the handlers call, and about saved changes. They take the
store's word for what it does. Reading a request, signing in, passing on the right values and writing
the JSON are only tested. So are these, which several of the rules below rely on:
- working out the time left, the mood, and whether a session can still end on time
- which reaction a report counts as, what each is worth to a lasting taste, and which spellings are one
  name
- how `next` joins its two proved steps, planning a pick and saving it, and tries again after a race

A track is **allowed** if it has no blocked artist or guest, isn't withdrawn, and has the required gap
since any version of it in that session.

**Proved of every change that any route saves,** and also checked as it's saved:
- A seed, a new play or a replay is allowed, as blocks and links stand at that moment.
- The track that's playing is only cut off if it's no longer allowed.
- A change that adds a play or records a report keeps the session's request, unless that very track
  begins or the session finishes. One that finishes a session drops its request.
- A session keeps its goal, its gap, its rest and the plays that it has had, and a private one stays private.
- A change that saves a private session changes no lasting taste, and nothing in the history. Those are
  only added to in a change that saves a session, though they can be forgotten without one.
- A lasting taste stays within a step of where its day began. If it's at 0 or above, nothing that's
  saved in the next 40 hours, by the server's clock, makes it a dislike. One that's already at -1 can
  become a dislike within 24 hours.
- No change takes a listener past 250,000 tastes, so none is refused for that. Which tastes a report
  adds when there's little room is only tested.
- A change that's made for one listener touches no other's rows, and no track is ever removed.

**One change is let off the rules on private sessions and on bad days:** the move of an earlier
release's tastes to their names' new keys. It can also act for any listener. The compiler checks that
nothing else can do either, and the move is proved to come before the server takes a request. That it
only moves tastes, unchanged, and leaves each name with one, is checked as it runs. Which of two it
keeps is only tested.

**Also proved**
- Any track that `next` serves is allowed, even one that was picked earlier.
- Music plays whenever it can, with or without a request. If nothing changes during the call, `next`
  plays a track if an allowed one would bring the session nearer its goal. The exceptions are a session
  that has finished, has 1,000 plays, has 90 seconds or less left, or has 300 or less and only dislikes
  to choose from. It says `nothing_to_play` only if no track is allowed.
- A request is accepted just if its track exists and isn't withdrawn, and the session is the listener's
  and hasn't finished. Making one or taking it back changes nothing else in the session, and no taste,
  history or other session.
- A request plays at the first chance, and once at most. If nothing changes during the call, `next`
  gives it whenever it's allowed, no track is still playing, and the session hasn't finished or reached
  1,000 plays. Its only reason is that it was asked for, and `relaxed` is empty. **An accepted request
  may still never play,** since the session can finish before it's allowed.
- A pick gives up a preference only for the sake of a later one, and `relaxed` lists just those that it
  misses. It's compared with every allowed track that would bring the session nearer its goal, by the
  preferences as they're described above. Choosing among tracks that do equally well is only tested.
- So a resting song is only picked if every choice that isn't resting does worse on a later preference,
  and rest never stops the music. That goes by the clock, the links and the history as the pick begins.
- With 300 seconds or less left, a lasting dislike is never picked unless the session's mood for it is
  above 0. That goes by the clock and the saved tastes as the pick begins. A seed or a request can still
  be a dislike.
- A pick never says that an artist is new if they've played in that session, guests aside, or that a
  track is new if any version of it has been heard. It says neither if that very track has been heard.
  The rest of its explanation is only tested.
- A seed is accepted just if it exists and is allowed. A report is accepted just if its play hasn't
  ended, a skip is within the track, and a replay is allowed. A play has 10,000 replays at most, and
  the quota on sessions can still refuse a seed.
- A report reaches only the tastes for its own track, artists and tags. That it reaches them all is
  only tested.
- If a tag is at 0 or above, no run of reports whose skips all share one first artist makes it a dislike.
  That it does become one after a second artist is only tested.
- An accepted report in a session that isn't private puts its track in the history with that time, and
  leaves the rest of the history alone. Listing the history and removing from it are only tested.
- A link joins the two tracks' whole families, and no others. Replacing, withdrawing or unlinking a
  track leaves all other links alone. That a new song's id is unused is checked on every call.
- Blocking adds that one name, and unblocking lifts that one alone. Upgrading keeps every old block.
  That it keeps an old track's artists and guests, which a block goes by, is only tested.
- The job that deletes the data of a listener who has left only stops once they have no blocks,
  sessions, tastes or history. That, and forgetting a taste or a history, remove at most 2,000 rows of
  a table at a time.
- A listener's list of blocks and their view of a session, or its refusal, don't depend on anyone
  else's blocks, sessions, tastes or history. The pick that's planned for them doesn't depend on anyone
  else's blocks or sessions, and is given only their own tastes and history.

**Checked by the compiler:** a listener's rows can only be opened for that listener. That doesn't
cover how many there are, or their keys. A taste's key has its name, and the history's keys and index
have its tracks and times.

**Only checked as each change is saved:** only curators change the catalog, and the quotas on tracks,
versions and sessions.

**Only tested:** that the history, the lists of sessions and tastes, and the replies to other writes
tell nothing about anyone else, which is tested by comparing a server that has a secret with one that
doesn't. Also what the log leaves out, the quality of the picks, ending on time, the rest of upgrading old
data, repeats under a key, and surviving races, crashes and disk faults. The scripts in test/ and slow/
run the built server.

A pick reads the whole catalog. The slowest took about 10 ms with 5,000 tracks and 0.1 s with
100,000, or 0.7 s when each of those had the most names allowed. With all 100,000 in the listener's
history, it took about 0.3 s, or 1.2 s with the most names.
