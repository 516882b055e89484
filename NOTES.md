# Notes

## Open questions about the spec
- **Who may connect?** The spec names no sign-in, so there is none. Anyone who can reach the port
  can learn which names change, can cause needless notices, and can take every free place, with one
  `ping` on each connection or a byte a minute. They can't suppress a notice once its change is
  announced.
- **Should writers have places of their own?** They don't. A full broker turns a writer away like
  any newcomer, and until it gets in, the clients that are connected keep their stale copies with no
  warning. The alternative is to reserve places, or a port, for connections that only announce.
- **Who sets the allowance?** The operator does, with one number that applies to each connection.
- **Which prefix is the "narrowest"?** We take the longest, in bytes, that two watches share. So all
  of `application:session:` is folded into one watch before names under `u:` are folded at all. The
  alternative is to count the segments between separators, which the spec doesn't define.
- **When does a folded watch end?** It can't fire just once, since the client may hold other names
  under it. It ends when one change, or one request to unwatch, covers the whole prefix. So a
  long-lived client's watches only grow wider, unless it unwatches a prefix and starts on it again.
- **Whose changes are a writer's "own"?** Those that it announces on the same connection.

## Rules that must always hold
1. If I hold a name and someone else changes it, I'm told, however my watches were folded.
2. Once my request is answered, I have no more watches than my allowance.
3. If I skip my own changes, I still hear everyone else's, even to a name that I just changed.
4. My watch on a single name fires once, and is then forgotten.
5. My watches are widened only when I exceed my allowance, and then to the narrowest shared prefix.
6. I'm not told of a change that touches none of my watches.
7. A broker that starts has room for one client's whole allowance.

## Other rules
- If several shared prefixes are equally long, the first in byte order is folded.
- A folded prefix never ends in the middle of a character.
- Unwatching a name under a folded watch does nothing, since other names may need that watch.
- Notices that wait together are sent in byte order, and those that repeat or overlap are merged.
- A `stale-prefix` may be wider than the client's watches. One that was folded for a slow client
  may also cover names that didn't change, and their watches stay.
- An empty prefix is sent with its space, as in `stale-prefix `. A request may leave the space out.
- Names are compared byte for byte. Unicode's line and paragraph separators and its marks of
  direction count as control characters. Only U+0020 counts as a space, so split lines at that.
- A request may end in LF or CR LF. Any line that isn't a valid request ends the connection.
- A client has 60 s to begin its first request, and after that may stay silent between requests
  forever. It's disconnected if it stalls for 60 s within a line, or while a write to it is blocked.
- A full broker turns newcomers away with `bye full`. It never ends a connection to make room.
- A few new addresses may get in once it's full, since exact places would let one address take all.
- If a client is partway through a line, everyone's `bye shutdown` may wait for up to 4 s.
- Nothing is saved. A restart ends every connection, so every client drops its copies.
