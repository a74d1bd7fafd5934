# Notes

## Rules that must always hold

1. An artist I've blocked never plays, even as a guest or at my request. That holds for old tracks and
   new ones, whichever spelling of the name was typed, whichever invisible characters it has, and
   whichever release saved the block. I can always lift a block.
2. Two versions of one song always have the required number of tracks between them, even if I ask for
   one.
3. When choices run out, my preferences give way in the stated order, and the music stops rather than
   break rule 1 or 2. So a resting song is only picked for the sake of a later preference, or when every
   choice is resting, and rest never stops the music. A track that I ask for isn't a pick.
4. In a session's last five minutes, a lasting dislike is never picked unless I'm in the mood for it.
5. If I had nothing against something, nothing that I do in the next 24 hours makes it a lasting dislike.
   If it's a tag, skips that share one first artist never do.
6. A private session never changes my lasting tastes, and leaves no trace in my history.
7. However full my lasting taste is, I can complete, skip or replay a track and go on.
8. A request that was accepted stays until it plays, I replace it or take it back, or the session ends.
   It gives one play at most, never cuts off the track that's playing, and never leaves me in silence
   when the radio had something to play.
9. Nobody else can see or change my sessions, blocks, tastes or history, and the log never tells what I
   listen to or block.
10. Only curators change tracks.

## Other rules

- A guest has to be listed in `guests`.
- A track's artists, guests or tags list a name once, in its first spelling. Two blocks of one name
  are one block, shown in the later spelling. Both go for what an earlier release saved too.
- The forms of `i` are one letter under another accent too, so `ı` with an acute is `í`. A dot that's
  above such an accent, or on any other letter, still matters.
- A saved name that would now be refused as blank stays, and all such names are one name.
- The gap between versions is counted within one session, so a new session can open with another
  version of the song that closed the last. A track that was skipped or interrupted counts toward
  it. A replay neither counts nor breaks it.
- A track is a version of itself, so the gap applies to repeats too. A catalog with no more songs
  than the gap runs out.
- A block, a link, a withdrawal or a change of credits applies at the next `next`, even to the track
  that's playing. If another track then starts, that play is `interrupted`: it teaches nothing,
  takes no more reports, and still counts as played in that session, for the gap, rest, variety,
  repeats and what's new. It adds nothing to the history. Replaying such a track gets 409.
- A play keeps the length that its track had when `next` first gave it. `next` shows that one, and
  reports go by it.
- A seed that's blocked or withdrawn gets 409. Otherwise it always plays, however long it is.
- `minutes` counts the music heard, with replays, so a pause doesn't use it up. `ends_at` goes by
  the clock. Either may be up to 24 hours.
- A session finishes when it's within 90 seconds of its goal or past it, when every allowed track
  would leave it no nearer than stopping, when the pick would be a dislike with 300 seconds or less
  left, or at 1,000 plays. Only the last of those comes before a request that may play. A seed, the
  track that's playing and a replay are never cut off for time, even if they're dislikes, and a
  finished session stays finished.
- A request is used up when `next` first gives its track. If that play is interrupted, the request
  doesn't come back, and taking a request back doesn't stop a play that has begun.
- A request for the track that's playing is a repeat, so it waits for the gap. One whose track is
  withdrawn after it was accepted waits until the track is put again.
- A request that has a blocked artist, or is too near another version of its song, gets 204 and waits.
  A session doesn't run over for it.
- A request for an unknown track gets 404 even in a finished session. Taking a request back gets 204
  there.
- A repeat plays if it leaves the session nearer its goal than stopping would. So with 101 seconds
  left, a repeat of 199 plays, to end 98 over.
- Only a play's first replay affects taste, and a skip after a replay counts as a completed play.
  Every replay counts for the history.
- A skip at a track's end that an earlier release saved counts as completed for its session's mood, but
  the lasting tastes that it taught aren't recounted.
- Reactions don't count for or against a track's guests.
- For each lasting taste, a day is the 20 hours from a first reaction. Tastes don't fade with time.
- A pick only says that I've liked something on more than one day at a strength of 3 or more, which takes
  completing or replaying it at two times 20 hours or more apart.
- A bad day can finish a dislike that earlier days began, however long ago.
- A skip that would make a dislike before the 40 hours are up doesn't count toward that taste. A fall
  that began before any release had this wait is let off it.
- Such a skip's artist still counts as one of the two that a tag's dislike needs. A tag that an earlier
  release saved below 0 needs no second artist, until it's been back at 0 or above.
- Music heard in a private session is still new afterward. The session stays in its owner's list
  until they delete it. Deleting a session doesn't undo what it taught.
- An artist whose taste there was no room for is still new in a later session. Such a track is new
  again only if it's removed from the history.
- A track that's removed from the history still counts as heard while there's a lasting taste for it,
  and still rests in a session that has played it.
- The history goes by the server's clock. If that's set back, a song rests that much longer, unless
  it's heard again.
- A `DELETE /taste` or `DELETE /history` that's cut short may have forgotten only part. Its retry
  forgets everything, even what was added in between. One whose key was used for a different request
  gets 409.
- A session that was saved before there was a history has `rest_hours` 0. Only its later reports go
  into the history.
- The rows of a listener who leaves are deleted in the background, just after the reply.
- Anyone may join, and may have several sessions going at once.
- A track's id is 1 to 64 letters, digits, `-` or `_`. It has up to 20 artists, 20 guests and 20
  tags, of 200 bytes each, and lasts up to 6 hours. `version_gap` is 1 to 100.
- A write past a quota gets 409: 100,000 tracks (withdrawn ones too), 1,000 versions of a song,
  10,000 replays of a play, and for each listener 2,000 blocks and 5,000 sessions.
  A member's 17th request at once gets 429.
