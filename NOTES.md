# Notes

## Rules that must always hold
1. **No missed notice.** If I hold a name and someone else changes it, I'm told. That's so however
   my watches were folded, in whatever order the changes come, and even if I skip my own changes and
   have just changed that name. It's so for a writer that finds a free place at the writers'
   address, however many apps are connected. It's so at every moment of a restatement, for a name
   that's outside its prefix or that I watch again between my last `restate` and `restate-end`.
2. **No needless notice.** I'm told only of changes that touch my watches or my open restatement,
   though a `stale-prefix` may cover other names too.
3. **A watch fires once.** My watch on a single name is forgotten once it has fired.
4. **The allowance.** Once my request is answered, I have no more watches than my allowance.
5. **The narrowest fold.** My watches are widened only when I exceed my allowance, and then to the
   narrowest shared prefix.
6. **Restating.** Only my `restate-end`, or the end of my connection, closes my restatement, and
   nothing narrows it. Once `restate-end` is answered, my watches are just those that
   `unwatch-prefix` in place of `restate` would have left.
7. **Repeats.** If I skip repeats and only listen, a burst of changes to one name under my fold
   brings me one notice, and leaves the watches that it would have left anyway. A notice is left out
   as a repeat only if I was sent `stale NAME` while skipping repeats, and haven't watched that name
   since. A `stale-prefix` is never left out.
8. **Other clients.** What I skip or restate has no effect on another client.
9. **The writers' address.** A connection there never has a watch, and is never sent a notice.
10. **Stopping.** A broker that has given up an address never answers `ok` to a request that I send
    after that.
11. **Memory.** A broker that starts has room for one client's whole allowance. Once I'm admitted,
    I'm never disconnected for lack of memory, whatever names I and the other clients use.

## Other rules
- The "narrowest" prefix is the longest in bytes, and it never ends in the middle of a character.
- If several shared prefixes are equally long, the first in byte order is folded.
- A writer's "own" changes are those that it announces on the same connection.
- Notices that wait together are sent in byte order, and those that repeat or overlap are merged.
  The notices for a batch of changes may wait together, even for a client that reads promptly.
- A name is remembered for `skip-repeats` when its notice is sent, and not while it waits. So of
  notices that wait together, the last 32 in byte order are remembered, and none that was merged or
  folded into a `stale-prefix`.
- A `stale-prefix` may be wider than the client's watches. One that was folded for a slow client
  may also cover names that didn't change, and their watches stay.
- An empty prefix is sent with its space, as in `stale-prefix ` or `has-fold `. A request may leave
  the space out.
- Names are compared byte for byte. Unicode's line and paragraph separators and its marks of
  direction count as control characters. Only U+0020 counts as a space, so split lines at that.
- A request may end in LF or CR LF.
- Notices that are still waiting when a client gets `bye bad-request` aren't sent.
- A connection that begins with an HTTP request line is closed with no `bye bad-request`.
- A client has 60 s to begin its first request, and after that may stay silent between requests
  forever. It's disconnected if it stalls for 60 s within a line, or while a write to it is blocked.
  So a byte a minute holds a place.
- A full address never ends a connection to make room.
- Once the main address is three quarters full, Stet's listener turns away a public IP address that
  has half of the places.
- A request that arrived before a shutdown, but hadn't been carried out, gets `bye shutdown` too.
