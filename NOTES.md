# Notes

## Open questions

- **Who sets "the required number of tracks" between versions?** Here the listener does, for each
  session, and it's 5 unless they say. It's counted within a session, and a skipped track counts.
- **Does a replay break that separation?** Here it doesn't: the listener asked for the very same
  track. A replay isn't a new track, so it doesn't separate two other versions either.
- **Is "a chosen time" a length or a time of day?** Here it can be either.
- **May a private session use lasting tastes?** Here it reads them, and never writes them.

## Rules that must always hold

1. An artist I've blocked never plays, even as a guest.
2. Two versions of one song always have the required number of tracks between them.
3. A private session never changes my lasting tastes.
4. One bad day never turns into a lasting dislike.
5. When choices run out, my preferences give way in the stated order, and the music stops rather
   than break rule 1 or 2.
6. Nobody else can see or change my sessions, blocks or tastes, and only curators change tracks.
