# Reviews

## 2027-01-09, at 4a57663

**No bug was found.** All of this was tried on the built server:

- 35,000 random steps, compared with a model written from README.md and NOTES.md: requests, reports,
  picks, blocks, links, edits, withdrawals, private sessions, forgetting, and kills with a restart.
- Odd bodies, names, times, play numbers and page cursors. A stranger and the admin on another's session.
  Repeats under an `Idempotency-Key`, also after a restart, and one key on different requests.
- Six devices racing through one session while a seventh made and retried 399 requests. Each played once.
- Data that the first release and the previous one really wrote.
- 100,000 tracks (the slowest `next` took 0.12 s), 1,000 versions, 1,000 plays and 2,000 long blocks.

Rules that take hours or days, such as a dislike forming or a rest running out, were read but not run.

### For the owner to decide

None of these breaks a stated rule, but each could hurt a user. The worst is first.

1. **A request can get 204 and never play, with no word of why.** Start a session of 3 minutes from a
   track of 200 seconds, request that track, and complete play 1. `next` says `finished`, and the request
   is gone. The ticket lets a request be a repeat and play when the time is up, but the gap between
   versions comes first. A request for a blocked artist also gets 204, and `next` then gives a pick that
   doesn't mention it. Should these be refused, or shown as waiting? They're NOTES.md's open questions.
2. **A session can end early when it could have ended on time.** `seed`, `a` and `live` are tagged `folk`
   and last 200 seconds, `b` lasts 400, all have energy 50, and `a` and `live` are linked. In a session of
   10 minutes from `seed`, play 2 was `a`, with `relaxed` empty, and the session finished 200 seconds short.
   `b` would have ended it exactly. README.md calls `ending` an estimate, but only a comment in the code
   says that it ignores the gap between versions. Should it allow for the gap?
3. **Some invisible characters still get past a block.** Block `<U+202A>Bix<U+202C>`, `Bix<U+2060>` or
   `Bi<U+00AD>x`, as a name might be pasted. Each gets 204, and `next` gives a track by `Bix`. README.md
   ignores just four such characters, as its ticket asked. Should it ignore them all?
4. **The only admin can leave.** Their `DELETE /me` gets 204, and a restart with the same `ADMIN_NAME`
   doesn't bring them back. The log says to give a new name, but README.md doesn't. A stranger can then
   join as `admin`, though only as a listener. Should the last admin be refused?
5. **Removing a track from the history puts it in the log.** `DELETE /history/seed` logs `seed` with the
   listener's id, and that line stays after they leave. Should that id be left out of the log?

## 2027-01-09, at 17a76c8

**One small bug was found.** This review looked where the last one didn't, mostly by setting the clock
that the built server sees:

- 36,000 random steps over 2,200 days, compared with a model of tastes, the history, rest and the order
  of relaxing (but not the estimate of the ending). 401 dislikes formed. The clock also went back, and
  the server was killed.
- Three listeners who came daily for four weeks, with 2,000 tracks. All 84 sessions ended on time.
- The edges of `ends_at`, an old login, a dismissed curator, and leaving and joining under the same name.
- Data that five earlier releases really wrote, and going back to each, which is refused with nothing lost.
- A journal that's cut short, damaged or missing, a linked data folder, and two servers on one folder.
- 100,000 tracks with a full history, taste and list of blocks all at once (`next` took 1 s), 5,000
  sessions, and full memory. Of 200 picks at once in that catalog, the library held off 30 with 503.

### Bugs

1. **A pick says "You've liked folk on more than one day." after ten minutes of liking it.**
   - **Input:** `a` to `e` are tagged `folk`, have energy 50, last 200 seconds, and each has an artist of
     its own. At 20:00, a new listener starts from `a` and skips it at 5 seconds. At 15:52 the next day,
     they start from `b`, and complete plays 1 to 3 as each ends. At 16:02 they ask for `next`.
   - **Right answer:** play 4's `why` doesn't have that sentence. They've liked folk in this one session
     alone, and on the only other day they skipped it. SPEC.md has the service explain each pick, and
     tell a mood from a lasting taste. Without the skip, the same session doesn't say it.
   - **What it did:** `why` had the sentence. `GET /taste` took `folk` from -1 to 2 in those ten minutes.
     NOTES.md's day of 20 hours allows those numbers, but what the listener is told is still false.

### For the owner to decide

The worst is first.

1. **One track can make its whole tag a dislike, which doesn't wear off.** `j` and `fav` are tagged `folk`,
   by different artists. Request `j` and skip it at 2 seconds, on three days. `folk` is at -3. A year
   later, a session with `version_gap` 1 kept repeating two other tracks, and never played `fav`. Only a
   seed, a request or running out of choices brings the tag back, short of forgetting every taste. A
   listener who skipped two genres of eight, and 45% of the rest at random, disliked three of the five
   decade tags after four weeks. Should a tag take several artists, or one taste be removable?
2. **Strangers can fill the memory.** With `STET_MEMORY` at 256 MB and tracks with 40 long names, 41 new
   accounts filled it in 12 seconds, far inside their quotas. Another listener's `POST /blocks` then got
   507. No route lets the admin remove a member. Should joining be limited?
3. **A clock that was once ahead stops a taste from moving on.** Complete `a` with the clock a year ahead,
   put the clock right, and skip `a` early on each of ten days. It's at -1, and not a dislike. NOTES.md
   gives the effect of a clock that's set back on rest alone. Should a day that began in the future end?
4. **A skip at the very end counts against a track.** Skip two `folk` tracks at 200 of their 200 seconds,
   as a player that crossfades might, on each of three days. `folk` is a dislike. Should that be a
   completed play?
5. **README.md leaves out two replies of the library's.** A token gets 401 after 30 days, even if it's used
   daily. After a curator is dismissed, a repeat of their earlier report gets 409 `role_lowered`, and not
   "the same reply", though it changes nothing.
