# Notes

## Rules that must always hold

1. An artist I've blocked never plays, even as a guest or at my request. That holds for old tracks and
   new ones, whichever spelling of the name was typed, whichever invisible characters it has, and
   whichever release saved the block. I can always lift a block.
2. Two versions of one song always have the required number of tracks between them, even if I ask for
   one.
3. When choices run out, my preferences give way in the stated order, and the music stops rather than
   break rule 1 or 2. So a resting song is only picked for the sake of a later preference, or when every
   choice is resting, and rest never stops the music. A track that I ask for isn't a pick.
4. In a session's last five minutes, a lasting dislike is never picked unless I'm in the mood for it.
5. If I had nothing against something, nothing that I do in the next 24 hours makes it a lasting dislike.
   If it's a tag, skips that share one first artist never do.
6. A private session never changes my lasting tastes, and leaves no trace in my history.
7. However full my lasting taste is, I can complete, skip or replay a track and go on.
8. A request that was accepted stays until it plays, I replace it or take it back, or the session ends.
   It gives one play at most, never cuts off the track that's playing, and never leaves me in silence
   when the radio had something to play.
9. Nobody else can see or change my sessions, blocks, tastes or history, and the log never tells what I
   listen to or block.
10. Only curators change tracks.

## Other rules

### Names
- Blocks, search, picks and tastes all compare names in one way, and any other difference makes a
  different name:
  - Case doesn't matter, and nor does whether an accent was typed as one character or two.
  - `I`, `i`, `İ` and `ı` are one letter, so `Sila` and `Sıla` are one name. That holds with a dot above
    (U+0307), and under another accent. A dot that's above such an accent, or on another letter, matters.
  - `'`, U+2018, U+2019 and U+02BC are one character. So are `"`, U+201C and U+201D, and so are `-`,
    U+2010 to U+2015 and U+2212.
  - A run of Unicode white space is one space, and none counts at either end.
  - Every Default_Ignorable_Code_Point is ignored. A name with only these and spaces gets 400.
- Tracks and blocks show names as they were typed. Moods and tastes show them in lower case, with a plain
  `i`, and plain marks and spaces.
- A track's artists, guests or tags list a name once, in its first spelling. Two blocks of one name
  are one block, shown in the later spelling.
- A guest has to be listed in `guests`. Reactions don't count for or against guests.

### Sessions
- A seed that's blocked or withdrawn gets 409. Otherwise it always plays, however long it is.
- `minutes` counts the music heard, with replays, so a pause doesn't use it up. `ends_at` goes by
  the clock. Either may be up to 24 hours.
- A session finishes when it's within 90 seconds of its goal or past it, when every allowed track
  would leave it no nearer than stopping, when the pick would be a dislike with 300 seconds or less
  left, or at 1,000 plays. Only the last of those comes before a request that may play. A finished
  session stays finished.
- No pick is twice as long as the time left, or longer. So with 101 seconds left, a track of 199 can
  play, even as a repeat.
- A seed, the track that's playing and a replay are never stopped for time, rest or a dislike.
- The gap between versions is counted within one session, and applies to repeats too. A track that was
  skipped or interrupted counts toward it. A replay neither counts nor breaks it.
- A block, a link, a withdrawal or a change of credits applies at the next `next`, even to the track
  that's playing, whose replay then gets 409. If another track starts, that play is `interrupted`: it
  teaches nothing, takes no more reports and adds nothing to the history, but still counts as played in
  that session.
- A play keeps the length that its track had when `next` first gave it, and reports go by that. A report
  on a play that has ended gets 409, and a skip past its end 400.
- Among tracks that do equally well, a pick goes by a sum of mood, lasting taste at half that weight,
  nearness to the energy that was last enjoyed, and a little chance.
- A listener may have several sessions going at once. A private one stays in their list until they
  delete it. Deleting a session doesn't undo what it taught.

### Requests
- A session holds one request, and a later one replaces it. Its play counts like any other, but its
  only reason is that it was asked for, and its `relaxed` is empty.
- An unknown track gets 404, even in a finished session. A withdrawn track or a finished session gets
  409. Taking a request back gets 204, even in a finished session.
- A request that has a blocked artist, or is too near a version of its song, gets 204 and waits. The
  radio goes on as if there were none, and a session that finishes drops it.
- A request is used up when `next` first gives its track. If that play is interrupted, the request
  doesn't come back, and taking a request back doesn't stop a play that has begun.

### Tastes
- For each lasting taste, a day is the 20 hours from a first reaction. Tastes don't fade with time, so a
  bad day can finish a dislike that earlier days began, however long ago.
- Only a play's first replay affects taste, and a skip after a replay counts as a completed play.
- A skip that counts as completed does so for later picks too, but still shows as `skipped`, and the
  time heard is still `at`.
- A tag's two artists are the first artists, as credited at the skip, of the tracks that were skipped
  since it last fell below 0. That includes the skip that took it there and the one being reported, but
  no private skip, and none that counts as completed.
- A skip that would make a dislike before the 40 hours are up, or without a second artist, doesn't count
  toward that taste, which stays at -2. Its artist still counts as one of the two.
- A pick only says that I've liked something on more than one day at a strength of 3 or more.
- A listener has room for 250,000 tastes, and none is dropped for room. If those that a report would add
  don't all fit, it adds none, and still counts for the mood and for the tastes that are there.

### The history, rest and what's new
- Each accepted report, every replay included, puts its track in the history, where it's listed once with
  its latest time. Entries never expire, and there's room for the whole catalog. They outlast a
  withdrawal, a block and the deletion of their session.
- Rest goes by the links as they stand at the pick, and withdrawn versions count. It goes by the server's
  clock, so if that's set back, a song rests that much longer, unless it's heard again.
- A track counts as heard if it has played in this session, has a lasting taste or is in the history,
  whatever `rest_hours` is. So do the other versions of its song, except an unheard one whose artists are
  all new. An artist is new if they haven't played in this session, and have no lasting taste.
- A `DELETE /taste` or `DELETE /history` that's cut short may have forgotten only part. Its retry
  forgets everything, even what was added in between. One whose key was used for a different request
  gets 409.

### Data from an earlier release
- Old names follow the rules above. One that would now be refused as blank stays, and all such names are
  one name. Of two tastes that become one name, the one further from 0 is kept, or on a tie the lower.
- A fall that began before there was a wait of 40 hours is let off it. A tag that was saved below 0
  before the rule of two artists needs no second one, until it's been back at 0 or above.
- An old skip at a track's end counts as completed for its session's mood, but the lasting tastes that
  it taught aren't recounted.
- A session that was saved before there was a history has `rest_hours` 0. Only its later reports go
  into the history.

### The log, leaving and quotas
- The log says who made each write and by which route, and which track a curator changed. Nothing that a
  listener does puts a track, a title, an artist, a tag or a session's id in it.
- The rows of a listener who leaves are deleted in the background, just after the reply.
- A track's id is 1 to 64 letters, digits, `-` or `_`. It has up to 20 artists, 20 guests and 20
  tags, of 200 bytes each, and lasts up to 6 hours. `version_gap` is 1 to 100.
- A write past a quota gets 409: 100,000 tracks (withdrawn ones too), 1,000 versions of a song,
  10,000 replays of a play, and for each listener 2,000 blocks and 5,000 sessions.
  A member's 17th request at once gets 429.
