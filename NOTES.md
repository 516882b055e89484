# Notes

## Open questions about the spec
- Must a batch of any size be answered if its writer reads nothing until it has sent it all? That
  would take memory without limit, against rule 18. So such a writer has to split a very large
  batch, or read as it sends, and README.md says so.

## Rules that must always hold
1. If I hold a name and someone else changes it, I'm told, however my watches were folded, and in
   whatever order the changes come.
2. Once my request is answered, I have no more watches than my allowance.
3. If I skip my own changes, I still hear everyone else's, even to a name that I just changed.
   Only the repeats that I asked to skip are left out.
4. My watch on a single name fires once, and is then forgotten.
5. My watches are widened only when I exceed my allowance, and then to the narrowest shared prefix.
6. I'm not told of a change that touches neither my watches nor my open restatement.
7. A broker that starts has room for one client's whole allowance.
8. However many apps are connected, a writer that finds a free place at the writers' address is
   heard by every app that holds the name.
9. A connection at the writers' address never has a watch, and is never sent a notice.
10. If I hold a name, and watch it again between my last `restate` and `restate-end`, there's no
    moment at which someone else's change to it goes unheard.
11. Once `restate-end` is answered, I'm told only of changes that touch my watches, which are just
    those that `unwatch-prefix` in place of `restate` would have left.
12. Restating never takes me over my allowance, or makes me miss a notice for a name outside the
    prefix. Extra notices may still cover such names.
13. My restatement affects no other client. Only my `restate-end`, or the end of my connection,
    closes it, and nothing narrows it.
14. If I skip repeats and only listen, a burst of changes to one name under my fold brings me one
    notice.
15. Skipping repeats never changes my watches, or what another client is told.
16. A notice is left out as a repeat only if I was sent `stale NAME` while skipping repeats, and
    haven't watched that name since. A `stale-prefix` is never left out.
17. A broker that has given up an address never answers `ok` to a request that I send after that.
18. Once I'm admitted, I'm never disconnected for lack of memory, whatever names I and the other
    clients use.

## Other rules
- There's no sign-in. Anyone who can reach an address can cause needless notices, and can take every
  free place there, with one `ping` on each connection or a byte a minute. At the main address they
  can also learn which names change. They can't suppress a notice once its change is announced.
- The operator sets the allowance, with one number that applies to each connection.
- The "narrowest" prefix is the longest, in bytes, that two watches share. So all of
  `application:session:` is folded into one watch before names under `u:` are folded at all.
- A folded watch ends only when one change, or one request to unwatch or restate, covers the whole
  prefix. The broker never narrows one by itself.
- A restatement's notices count toward the 1,000 that may wait for a slow client.
- Restating a whole allowance costs about what watching it the first time, in the same order, does.
- A writer's "own" changes are those that it announces on the same connection.
- If several shared prefixes are equally long, the first in byte order is folded.
- A folded prefix never ends in the middle of a character.
- Unwatching a name under a folded watch does nothing, since other names may need that watch.
- Notices that wait together are sent in byte order, and those that repeat or overlap are merged.
  The notices for a batch of changes may wait together, even for a client that reads promptly.
- A name is remembered for `skip-repeats` when its notice is sent, and not while it waits. So of
  notices that wait together, the last 32 in byte order are remembered, and none that was merged or
  folded into a `stale-prefix`.
- Unwatching or restating a remembered name doesn't make the broker forget it.
- A `stale-prefix` may be wider than the client's watches. One that was folded for a slow client
  may also cover names that didn't change, and their watches stay.
- An empty prefix is sent with its space, as in `stale-prefix ` or `has-fold `. A request may leave
  the space out.
- Names are compared byte for byte. Unicode's line and paragraph separators and its marks of
  direction count as control characters. Only U+0020 counts as a space, so split lines at that.
- A request may end in LF or CR LF. Any line that isn't a valid request ends the connection, and so
  does a `restate` or `restate-end` that's refused. Notices that are still waiting then aren't sent.
- A connection that begins with an HTTP request line is closed with no `bye bad-request`.
- A client has 60 s to begin its first request, and after that may stay silent between requests
  forever. It's disconnected if it stalls for 60 s within a line, or while a write to it is blocked.
- A full address turns newcomers away with `bye full`, whatever their IP addresses. It never ends a
  connection to make room.
- Once the main address is three quarters full, Stet's listener also turns away a public IP address
  that has half of the places.
- A request that arrived before a shutdown, but hadn't been carried out, gets `bye shutdown` too.
- `STET_MEMORY=0` turns the memory limit off, and then no allowance is too large for it.
- Nothing is saved. A restart ends every connection, so every client drops its copies.
