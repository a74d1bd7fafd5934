# Personal radio

This is an HTTP service that turns one song into an hour of music. Curators supply the tracks, and a
listener starts a session from one of them, called the seed. The radio then picks each track from what
the listener skips, replays and completes, tells a passing mood from a lasting dislike, and says why it
chose what it did. It only chooses: playing the audio is the client's job.

## Running it

    stet build
    ADMIN_NAME=admin ADMIN_PASSWORD='a long password' tmp/main

It listens on 127.0.0.1:8080 and saves its data in data/. HOST, PORT and DATA change those. In
another shell, supply two tracks as the admin, and listen to them as Ann:

    field() { python3 -c "import json, sys; print(json.load(sys.stdin)['$1'])"; }
    api() { curl -s -X "$1" "127.0.0.1:8080$2" ${TOKEN:+-H "Authorization: Bearer $TOKEN"} ${3:+--json "$3"}; echo; }

    TOKEN=$(api POST /login '{"name": "admin", "password": "a long password"}' | field token)
    api PUT /tracks/tide '{"title": "Tide", "artists": ["Ada"], "tags": ["folk"], "energy": 40, "seconds": 200}'
    api PUT /tracks/ember '{"title": "Ember", "artists": ["Bix"], "guests": ["Cy"], "tags": ["folk"], "energy": 48, "seconds": 230}'

    TOKEN=$(api POST /join '{"name": "ann", "password": "another password"}' | field token)
    ID=$(api POST /sessions '{"seed": "tide"}' | field id)
    api POST /sessions/$ID/next
    api POST /sessions/$ID/plays/1/complete
    api POST /sessions/$ID/next

The last reply gives the second track, and the reasons for it:

    {"status":"playing","number":2,"track":{"id":"ember",…},
     "why":["This artist is new to you.","You're in the mood for folk.","The energy goes from 40 to 48."],
     "relaxed":[]}

A client goes on like that: it asks `next`, plays the track, and reports on it. `next` gives the same
track until it's completed or skipped, so it's safe to repeat. To retry any other write to the radio's
data, send an `Idempotency-Key`. Once it has succeeded, a repeat within a day gets the same reply and
changes nothing.

## Routes

All but /join, /login and /healthz need `Authorization: Bearer TOKEN`. A list of `items` comes in pages.
Its `limit` is 1 to 200, and 50 by default, and its `from` is the `next` of the page before.

| Listeners | |
|-|-|
| `POST /join`, `POST /login` | `{name, password}` gives a `token` |
| `POST /logout`, `DELETE /me` | Leaving deletes the listener's data, and may need `{password}` |
| `GET /tracks?search=`, `GET /tracks/:id`, `GET /tracks/:id/versions` | The catalog |
| `POST /sessions` | `{seed}`, and optionally `minutes` (60) or `ends_at`, `private` (false), `version_gap` (5) and `rest_hours` (48) |
| `POST /sessions/:id/next` | What to play now. `status` is `playing`, `finished` or `nothing_to_play` |
| `PUT /sessions/:id/request`, `DELETE /sessions/:id/request` | `{track}` asks for that one next, and `DELETE` takes it back |
| `POST /sessions/:id/plays/:number/complete` | The track played to its end |
| `POST /sessions/:id/plays/:number/skip` | `{at}` is how many seconds in |
| `POST /sessions/:id/plays/:number/replay` | The track was heard, and is wanted again |
| `GET /sessions`, `GET /sessions/:id`, `DELETE /sessions/:id` | A session shows its plays, its mood and any `request` |
| `GET /blocks`, `POST /blocks`, `DELETE /blocks/:artist` | `{artist}` blocks one by name |
| `DELETE /blocks?artist=` | Also lifts a block, and takes a name that a path can't hold, such as `..` |
| `GET /taste`, `DELETE /taste` | Shows or forgets lasting taste. Forgetting it empties the history too |
| `GET /history` | What's been heard, latest first. Each item has `track`, `title`, `artists` and `heard_at` |
| `DELETE /history/:id`, `DELETE /history` | Removes one track or all, and leaves tastes and sessions alone |

| Curators | |
|-|-|
| `PUT /tracks/:id` | `{title, artists, energy, seconds}`, and optionally `guests` and `tags`. Energy is 0 to 100 |
| `DELETE /tracks/:id` | Withdraws it, until it's put again |
| `PUT /tracks/:id/versions/:other` | Links two tracks, and all their versions, as one song |
| `DELETE /tracks/:id/versions` | Makes the track a song of its own |
| `PUT /curators/:name`, `DELETE /curators/:name` | The admin appoints or dismisses a curator |

## How it chooses

A reaction counts for the track, its artists and its tags:

| Reaction | This session's mood | The day's evidence of a lasting taste |
|-|-:|-:|
| Early skip: in the first 30 seconds, and the first half | -4 | -2 |
| Late skip | -1 | -1 |
| Completed | +2 | +2 |
| Replay | +4 | +4 |

A skip with 15 seconds or less left, and at least nine tenths of the track heard, counts as completed.

A **mood** runs from -8 to 8, starts at 4 for the seed, and ends with its session. A **lasting taste**
runs from -5 to 5, and takes one step on a day whose evidence reaches +2 or -2. At -3 it's a dislike,
which takes at least three days, and at least 40 hours from when it was last at 0 or above. A tag also
needs skips of two different artists. A private session uses lasting tastes and the history, but changes
neither.

A song is **resting** if any version of it has played in this session, or is in the history from less
than `rest_hours` ago. That's a whole number from 0 to 720, and with 0 no song rests.

**Three rules never give way.** No blocked artist or guest plays, no withdrawn track plays, and at least
`version_gap` tracks come between two versions of a song. A track that keeps them is **allowed**. If none
is, the status is `nothing_to_play`, and the session can go on once that changes.

**These preferences give way in this order,** and a pick's `relaxed` lists those that it misses:

1. `discovery`: every fourth track is by an artist who is new to the listener, or else is a new track.
2. `rest`: no resting song, or else the one with the fewest hours of rest left, rounded up, going by
   the version that was heard last. This session's songs come after all others, and tie.
3. `variety`: no artist from the last two tracks.
4. `energy`: it changes by 15 at most, or else by as little as possible.
5. `mood`: no track or artist whose mood is -4 or less, and no tag at -8.
6. `ending`: the session can still end within 90 seconds of its goal. That's an estimate, which looks
   15 minutes past the pick, and counts on no repeat or dislike while other tracks can fill the time.
7. `no_repeats`: no track that this session has played, or else the least played.
8. `dislikes`: no lasting dislike, unless the session's mood for it is above 0.

A listener can also ask for a track. It plays after the current one, whatever the preferences say, and
even if the time is up. It waits while it isn't allowed, so the session may finish without it.

Names ignore case, spacing and invisible characters, but accents and marks matter: blocking `Beyonce`
doesn't block `Beyoncé`. NOTES.md has the exact rules for names, and the other fine points.

## Limits

- The estimate of the ending ignores the gap between versions, so a session in a tiny catalog can end
  early. In a small catalog, a long rest can also lead away from the seed's kind of music.
- The only admin can leave. To get one again, restart the server with a new `ADMIN_NAME`.
- Anyone may join, and nobody can remove another member, so strangers can fill the memory. Others'
  writes then get 507.
- A taste that was saved while the clock was ahead stays in that day until the clock catches up.
- A token ends after 30 days.
- A dismissed curator who repeats an earlier write under its `Idempotency-Key` gets 409 `role_lowered`.
- In a race with other changes to its session, `next` can get 409 `try_again`.
- Data from an earlier release is upgraded as the server starts, and going back then takes a backup. An
  old taste whose name has U+0345, an invisible character and then an accent can't be moved to its name.
- A pick reads the whole catalog. It takes about 10 ms with 5,000 tracks and 0.1 s with 100,000, or a
  little over 1 s if those have the most names allowed and are all in the listener's history.

## What's proved, and what's only tested

`stet prove` proves what follows for every input, taking the store's word for what it does.

- **Only allowed tracks play,** as seeds, picks, requests or replays, and a track is only cut off once it's
  no longer allowed. An upgrade keeps every block. Which spellings are one name is only tested, and so is
  that an upgrade keeps a track's artists.
- **The music goes on while it can.** If nothing changes during the call, `next` plays something whenever
  an allowed track would bring an unfinished session nearer its goal. It may stop in the last 90 seconds,
  at 1,000 plays, or when only dislikes could fill the last five minutes. Trying again after a race is
  only tested.
- **Preferences give way in the order above,** and `relaxed` lists just those that a pick misses. In the
  last five minutes, a dislike is only picked if the listener is in the mood for it. Working out the mood,
  the time left and the ending is only tested, and so is choosing among tracks that do equally well.
- **A request plays at the first chance, and once at most.** That chance is the first `next` that needs a
  track while it's allowed, if nothing changes during the call. A pick or a report never loses it, unless
  the session finishes. Asking teaches nothing, and cuts nothing off.
- **One bad day makes no dislike.** A taste that's at 0 or above can't become one in the next 40 hours, by
  the server's clock. If it's a tag, skips that share one first artist never make it one. That a second
  artist does is only tested, and so is what each reaction is worth.
- **A report is never refused because a listener's tastes are full,** and teaches only about its own track,
  artists and tags.
- **A private session never changes a lasting taste or the history.** A report in any other session puts
  its track in the history.
- **A pick never calls an artist new who has played in that session,** except as a guest, or a track new if
  any version of it has been heard. The rest of its explanation is only tested.
- **Listeners are kept apart.** A change for one never touches another's data, and a listener's blocks,
  their view of a session and the plan for their next pick come from nobody else's. The cleanup after
  someone leaves only stops once their data is gone. That other replies give nothing away is only tested.

The move of an earlier release's tastes, which comes before the server takes a request, is let off the
proofs about bad days and private sessions. That it only moves tastes is checked as it runs.

That only curators change the catalog is checked as each change is saved, and so are the quotas on
tracks, versions and sessions.

There are smaller proofs too, about links, blocks and which seeds, requests and reports are accepted.
`stet prove --list-claims` lists them all.

Signing in, reading what a client sends, passing it on and writing the JSON are only tested. So are the
quality of the picks, ending on time, repeats under a key, what the log leaves out, the rest of an
upgrade, and surviving races, crashes and disk faults. `stet test --scripts` runs the tests, and the
scripts in test/ that try the built server.
