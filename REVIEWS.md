# Reviews

## 2027-01-09, at 4a57663

**No bug was found.** All of this was tried on the built server:

- 35,000 random steps, compared with a model written from README.md and NOTES.md: requests, reports,
  picks, blocks, links, edits, withdrawals, private sessions, forgetting, and kills with a restart.
- Odd bodies, names, times, play numbers and page cursors. A stranger and the admin on another's session.
  Repeats under an `Idempotency-Key`, also after a restart, and one key on different requests.
- Six devices racing through one session while a seventh made and retried 399 requests. Each played once.
- Data that the first release and the previous one really wrote.
- 100,000 tracks (the slowest `next` took 0.12 s), 1,000 versions, 1,000 plays and 2,000 long blocks.

Rules that take hours or days, such as a dislike forming or a rest running out, were read but not run.

### For the owner to decide

None of these breaks a stated rule, but each could hurt a user. The worst is first.

1. **A request can get 204 and never play, with no word of why.** Start a session of 3 minutes from a
   track of 200 seconds, request that track, and complete play 1. `next` says `finished`, and the request
   is gone. The ticket lets a request be a repeat and play when the time is up, but the gap between
   versions comes first. A request for a blocked artist also gets 204, and `next` then gives a pick that
   doesn't mention it. Should these be refused, or shown as waiting? They're NOTES.md's open questions.
2. **A session can end early when it could have ended on time.** `seed`, `a` and `live` are tagged `folk`
   and last 200 seconds, `b` lasts 400, all have energy 50, and `a` and `live` are linked. In a session of
   10 minutes from `seed`, play 2 was `a`, with `relaxed` empty, and the session finished 200 seconds short.
   `b` would have ended it exactly. README.md calls `ending` an estimate, but only a comment in the code
   says that it ignores the gap between versions. Should it allow for the gap?
3. **Some invisible characters still get past a block.** Block `<U+202A>Bix<U+202C>`, `Bix<U+2060>` or
   `Bi<U+00AD>x`, as a name might be pasted. Each gets 204, and `next` gives a track by `Bix`. README.md
   ignores just four such characters, as its ticket asked. Should it ignore them all?
4. **The only admin can leave.** Their `DELETE /me` gets 204, and a restart with the same `ADMIN_NAME`
   doesn't bring them back. The log says to give a new name, but README.md doesn't. A stranger can then
   join as `admin`, though only as a listener. Should the last admin be refused?
5. **Removing a track from the history puts it in the log.** `DELETE /history/seed` logs `seed` with the
   listener's id, and that line stays after they leave. Should that id be left out of the log?
