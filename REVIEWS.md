# Reviews

## 2027-01-06, at 95a9a09
I found one bug. I saw no missed notice, no wrong reply and no client over its allowance.

### Bug: a client within its allowance is reset for lack of memory
**Input.** Run `STET_MEMORY=261M tmp/main --allowance 100000`, with `--listen` and `--writers`.
Connect one app, which reads all its replies. For each SIZE of 100, 200, 300 and so on up to 1,000:
1. Watch new names of SIZE bytes, in order, until the count is 100,000. Name number `i`, from 0, is
   `f'{SIZE:04}{i:06}'.ljust(SIZE, 'x')` in Python.
2. Unwatch those names, except where `i` is a multiple of 20.

**Right answer.** Every request gets its `ok`. Rule 7 in NOTES.md says that a broker that starts has
room for one client's whole allowance, and README.md counts that room for names of 1,024 bytes.

**What it did.** In three runs of three, it reset the app with no `bye` while SIZE was 800, between
82,000 and 94,000 watches. That takes about 7 s. The watched names came to at most 62 MB, against
the 102 MB that fit when all have 1,024 bytes. The app has to drop every copy. The broker stays up.
- It also happens if a writer's `changed` ends those watches: at 49,792 watches, with SIZE 900.
- It also happens in 1 GB, to one of the three apps that fit there, if all three do this.
- It also happens with `--allowance 10000` in 36 MiB, with sizes from 128 in steps of 64, keeping
  one name in 40.
- It didn't happen when each round unwatched all its names, when all sizes were from 1,015 to 1,024,
  or with the default allowance, for one app in 16 MiB or 78 in 1 GB.

### For the owner to decide
I saw each of these, and each could hurt a user. None breaks a rule in README.md or NOTES.md.
- **Skipping both repeats and your own changes can hide someone else's.** Under a fold, an app is
  sent `stale user:15`, and then announces `changed user:15` itself. It isn't told of a writer's
  next change to that name until it watches it again. An app that keeps what it wrote, against
  README.md's advice, serves it stale. This is the second open question in NOTES.md.
- **A notice can wait behind the app's own batch.** With 900 apps to tell, one app sent 3,000 changes
  at once. A writer's change to a name that it held reached it 2.7 s after the writer's `ok`, and
  reached an idle app in 10 ms. With 76 apps to tell, the wait was 50 ms.
- **A change that many apps hear costs far more than any in README.md's table.** 20,000 changes, each
  heard by 900 apps that weren't reading, took 253 s at the main address and 40 s at the writers'.
  Another app's `ping` was answered within 70 ms throughout.
- **One bad name drops the rest of a batch.** After `changed a b`, the next line, `changed user:10`,
  isn't announced. A writer that resends all that had no `ok`, as README.md says, never gets past it.
- **The longest prefix may not be the one with the fewest names.** With an allowance of 3, all of
  `application:session:` was folded, though `u:1000` and `u:1001` were watched too.
- **A stranger can hear every changed name,** with one bare `restate`, and can take all 100 writers'
  places, with a `ping` on each.
- **A second IP address gets in where only one client fits.** In 261 MiB, two whole allowances of the
  longest names took 210 MB. Both apps and 100 writers were still served.

### What else I tried
All of it ran against the built program, over loopback.
- 200,000 random requests of every kind but `ping`, at both addresses, against a separate model,
  with a `ping` from the other apps after each. Allowances were 1 to 30, and characters 1 to 4 bytes.
- Six caches that follow README.md, with each mix of the two skips and with restatements, against
  three racing writers. None of 143,000 copies that I checked was stale.
- Bursts of up to 20,000 changes for a prompt reader, which got no folded notice, and 60,000 for a
  stalled one, which missed none. A flooded, slow reader's request was answered within 1 s.
- Names that look like HTTP, bad UTF-8, lines at and far over the limit, and a line cut short.
- The 60 s limits, with and without notices flowing, shutting down while busy or within a line,
  20,000 reconnections in 64 MiB, and the same port for both addresses.
- Full, stalled apps with the longest names beside 100 writers, in 16 MiB to 1 GB.

I didn't try clients at public IP addresses.
