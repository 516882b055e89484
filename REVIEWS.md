# Reviews

## 2027-01-06, at 95a9a09
I found one bug. I saw no missed notice, no wrong reply and no client over its allowance.

### Bug: a client within its allowance is reset for lack of memory
**Input.** Run `STET_MEMORY=261M tmp/main --allowance 100000`, with `--listen` and `--writers`.
Connect one app, which reads all its replies. For each SIZE of 100, 200, 300 and so on up to 1,000:
1. Watch new names of SIZE bytes, in order, until the count is 100,000. Name number `i`, from 0, is
   `f'{SIZE:04}{i:06}'.ljust(SIZE, 'x')` in Python.
2. Unwatch those names, except where `i` is a multiple of 20.

**Right answer.** Every request gets its `ok`. Rule 7 in NOTES.md says that a broker that starts has
room for one client's whole allowance, and README.md counts that room for names of 1,024 bytes.

**What it did.** In three runs of three, it reset the app with no `bye` while SIZE was 800, between
82,000 and 94,000 watches. That takes about 7 s. The watched names came to at most 62 MB, against
the 102 MB that fit when all have 1,024 bytes. The app has to drop every copy. The broker stays up.
- It also happens if a writer's `changed` ends those watches: at 49,792 watches, with SIZE 900.
- It also happens in 1 GB, to one of the three apps that fit there, if all three do this.
- It also happens with `--allowance 10000` in 36 MiB, with sizes from 128 in steps of 64, keeping
  one name in 40.
- It didn't happen when each round unwatched all its names, when all sizes were from 1,015 to 1,024,
  or with the default allowance, for one app in 16 MiB or 78 in 1 GB.

### For the owner to decide
I saw each of these, and each could hurt a user. None breaks a rule in README.md or NOTES.md.
- **Skipping both repeats and your own changes can hide someone else's.** Under a fold, an app is
  sent `stale user:15`, and then announces `changed user:15` itself. It isn't told of a writer's
  next change to that name until it watches it again. An app that keeps what it wrote, against
  README.md's advice, serves it stale. This is the second open question in NOTES.md.
- **A notice can wait behind the app's own batch.** With 900 apps to tell, one app sent 3,000 changes
  at once. A writer's change to a name that it held reached it 2.7 s after the writer's `ok`, and
  reached an idle app in 10 ms. With 76 apps to tell, the wait was 50 ms.
- **A change that many apps hear costs far more than any in README.md's table.** 20,000 changes, each
  heard by 900 apps that weren't reading, took 253 s at the main address and 40 s at the writers'.
  Another app's `ping` was answered within 70 ms throughout.
- **One bad name drops the rest of a batch.** After `changed a b`, the next line, `changed user:10`,
  isn't announced. A writer that resends all that had no `ok`, as README.md says, never gets past it.
- **The longest prefix may not be the one with the fewest names.** With an allowance of 3, all of
  `application:session:` was folded, though `u:1000` and `u:1001` were watched too.
- **A stranger can hear every changed name,** with one bare `restate`, and can take all 100 writers'
  places, with a `ping` on each.
- **A second IP address gets in where only one client fits.** In 261 MiB, two whole allowances of the
  longest names took 210 MB. Both apps and 100 writers were still served.

### What else I tried
All of it ran against the built program, over loopback.
- 200,000 random requests of every kind but `ping`, at both addresses, against a separate model,
  with a `ping` from the other apps after each. Allowances were 1 to 30, and characters 1 to 4 bytes.
- Six caches that follow README.md, with each mix of the two skips and with restatements, against
  three racing writers. None of 143,000 copies that I checked was stale.
- Bursts of up to 20,000 changes for a prompt reader, which got no folded notice, and 60,000 for a
  stalled one, which missed none. A flooded, slow reader's request was answered within 1 s.
- Names that look like HTTP, bad UTF-8, lines at and far over the limit, and a line cut short.
- The 60 s limits, with and without notices flowing, shutting down while busy or within a line,
  20,000 reconnections in 64 MiB, and the same port for both addresses.
- Full, stalled apps with the longest names beside 100 writers, in 16 MiB to 1 GB.

I didn't try clients at public IP addresses.

## 2027-01-06, at a382258, a second review
I looked where the first review didn't, and found one bug, of speed. The first review's bug is still
open. I saw a notice missed only in the first two cases for the owner, below.

### Bug: changing every name in order takes minutes, and in reverse a second
**Input.** Run `STET_MEMORY=6G tmp/main --allowance 100000`, with `--listen` and `--writers`.
1. Connect 20 apps, which read all that they're sent. Each watches the 100,000 names from
   `user:000000` to `user:099999`, in order. That takes 1.5 s in all, and nothing is folded.
2. One writer sends `changed` for each of those names, in the same order, as a job that rewrites a
   table would. It sends them without waiting, and reads its replies.

**Right answer.** The writer has its last `ok`, and the apps their last notice, within seconds. The
same changes in reverse order end the same watches, and bring the same notices, in 0.9 s.

**What it did.** It took 195 s, so the last copies stayed stale for over three minutes. Each app got
100,000 lines, and another client's `ping` was answered within 10 ms throughout.
- With apps that weren't reading, it took 268 s in order, 111 s shuffled and 1.5 s in reverse.
- In order, it took 11 s with one app, and 2.3 s with 20 apps of 10,000 watches.
- README.md says that ending a watch takes time in proportion to the client's watches, and the owner
  has accepted what a *watch* costs at the largest allowance. I count this all the same, since here
  one writer waits for every app's share, and README.md's longest time for a whole allowance is 3 s.

### For the owner to decide
I saw each of these, and each could hurt a user. None counts as a bug, since each is either the
listener's way of stopping or a gap that README.md or NOTES.md names.
- **A restart that doesn't wait for the old broker to exit can lose a change for good.** After
  SIGTERM the old broker frees its ports at once. But if one client is partway through a line, or has
  stopped reading, it goes on answering its other connections for 3.4 s. NOTES.md gives that delay,
  but nothing tells an operator to wait for the exit.
  - Connect a writer, and have another client send `pi` with no line end. Send SIGTERM, and a second
    later start a new broker on the same ports. An app connects to it, sends `watch user:1`, and gets
    `ok 1`. The writer sends `changed user:1` on its old connection and gets `ok 0`, so it won't
    resend. The app is never told, and its `ping` gets just `ok 1`.
  - That happened in three runs of three, and three of three with a stalled reader in place of `pi`.
    With neither, the writer got `bye shutdown` in time.
  - The other way round, an app on the old broker gets `ok` for a `ping` with no notice of a change
    that the new one has answered. That copy is stale only until `bye shutdown`.
- **A writer that sends a batch and closes without reading loses most of it.** Of 1,000, 5,000 or
  50,000 changes, only 409 were announced, at either address. Batches of 1 and 10 were announced in
  full, so such a script would seem to work. README.md does say to resend what has no `ok`.
- **The extra place for a second IP address can get the first app reset.** The first review saw both
  served. In 261 MiB, both filled an allowance of 100,000 with the longest names, sent `restate a`,
  and read about twice a second. 100 writers then sent 120,000 changes under `a`, with names that
  grew from 101 to 1,024 bytes. One app was reset with no `bye` in five runs of five, and at least
  once it was the first. An app by itself was never reset. It's the same for 10,000 in 36 MiB.
- **An app that reads steadily, but slowly, can be taken for stalled.** After a burst of 80,000
  changes, one that read 200 bytes every 0.1 s was reset with no `bye` after 81 s. At 5 KB a second
  it stayed connected.

### What else I tried
All but the last ran against the built program, over loopback.
- Filling both addresses in either order, from one IP address and from many, with 64 to 4,096 file
  descriptors and with `STET_MEMORY=0`. README.md's counts held. All 100 writers also got in while
  1,500 refused apps kept their sockets open.
- Writers that connect for each change, 95 at once, and 8 at once beside up to 80 flooding writers
  or 1,800 apps. None got `bye full`. Those that waited had their `ok` within 4 s.
- Batches of up to 50,000 changes followed by a half-close, which were all announced and answered.
- At both addresses: a last line with no end, a doubled CR, a byte order mark, the broker's own
  replies as requests, and megabytes after a bad line.
- A line split within a character after 70 s of silence, a notice after five minutes of silence, and
  a broker paused for 70 s with lines half sent and writers waiting to connect.
- An app that read 20 KB a second through a burst of 80,000 changes, and missed none.
- Starting on IPv6, on `localhost`, on one port at two IP addresses, and with malformed addresses.
- 5,000 apps from one public IP address, on the simulated network, which all got in.

I didn't learn what share of a nearly full main address one public IP address gets. Nor did I try a
client whose machine vanishes without closing its connection.
