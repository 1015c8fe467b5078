# Reviews

## 2027-01-08, at ef0615e

One bug, which needs a server whose memory is full. Everything here was run against the built server.

### Bug: on a full server, a member who leaves gets 204, but their recordings go on being served

**Input.** Start the server with `STET_MEMORY=64M`. Every upload is the ten bytes `0123456789`.
1. Ana and Dani each list `quz` and `ayr`, and volunteer. Beto lists `quz`, and Eva `ayr`.
2. Ana shares 21 tips in `quz`. Beto retells each but the first 100 times in `es`, with the title
   `Papa nativa`.
3. Beto shares a tip in `quz`, and Ana reserves it in `ayr`.
4. Beto shares tips with a title of 120 `😀` until he gets 507 `memory`. That took 42,455, which is
   within his quota.
5. Ana sends `DELETE /me`, and gets 204.

**The right answer.** NOTES.md says that a member who leaves "has all of their recordings withdrawn,
which can take a few seconds", and that a reservation ends when its holder leaves. So her first tip
should soon be 404, her 20 other recordings 410, and Dani should get 201 for her reservation.

**What it did.** Five minutes later, and again after a restart, all 21 of her recordings still played
with 200, even the one that nobody had retold. Dani got 409 `reserved`. Ana was told nothing, and now
gets 401, so she can't withdraw them herself. Only the log shows it, as `members.clean_up_removed is
stuck`. After a restart with `STET_MEMORY=2G`, it was all put right within seconds.

This isn't README.md's limit on a very long chain, which is refused openly. Just before Ana left, a
withdrawal from one of these tips got 204. With 20 retold tips on a full server, it also happened at
256 MB with 1,000 retellings each, and until a restart with 300. It didn't at 64 MB with 30 each, or
with 1,000 each when the server wasn't full.

### For the owner to decide

I saw each of these. The first two are new with relabelling, and README.md or NOTES.md names the rest.
- **A speaker can test a guess at a volunteer's languages** (rule 7). Beto reserves Ana's `quz` tip in
  `es`. She volunteers in both, relabels it as `ayr` and back, and tries to reserve it herself. She
  gets 409 `reserved` if Beto lists `ayr`, and 201 if he doesn't. A wrong guess ends his reservation.
  She isn't told who he is, but his retelling then shows his id.
- **Relabelling can displace the retelling that listeners have.** Dani uploads junk as `zz`, and Beto
  then retells the tip well in `es`. Dani relabels his as `es`, and Celia is now served the junk,
  since it's the earlier one. Only Dani can remove it, and Beto's correction would be later still.
- **A reservation outlives the need for it** (NOTES.md's open question). Beto reserves `es`, and Dani
  relabels an older `es-pe` as `es`. Celia is served that, but Beto still holds the work, with no
  hint, and his duplicate is accepted.
- **Ten accounts can close a tip for good.** They fill its 1,000 retellings, and leave. After the
  speaker's correction, Celia gets 404 `outdated`, and Beto's retelling gets 409 `tip_full`.
- **One account can keep a retelling out of suggestions,** by reserving it for a week again and again.
- **A stranger can work out a newcomer's variety,** by comparing suggestions before and after.
- **Wrong advice can outlast its speaker's say.** Once she has left, its retellings are still served,
  and joining again by the same name doesn't let her retract it. Retracted audio still plays for any
  member who adds `?even_if_outdated=true`.
- **A full server can't always stop or fix advice.** At 64 MB, a correction got 507. So did
  relabelling, retracting and withdrawing in a chain of 1,000, which all worked in one of 300. A login
  got 503, so a speaker who's logged out can't retract anything.

### What I tried, and found right

- 12,500 random steps of every kind, with members leaving and the server killed, against a model of
  my own. It compared refusals, chains, audio, suggestions and reservations.
- Odd bodies, titles, numbers, ids, cursors, ranges and media types. The registered type
  `audio/amr-wb+` gets 415, which I don't count as a bug.
- Repeated and reused idempotency keys, the same audio twice, 300 races of seven callers, ten kills
  during uploads and relabelling, and a 70 s upload while its tip changed.
- A stored recording that's cut short or has a bit flipped. It gets 503, and is never played.
- Leaving with 22 tips of 1,099 recordings, which took under a second with memory to spare.
- Changing a variety in a tip with 990 retellings and 35,000 reservations, which took 0.36 s.

## 2027-01-08, at 456a9b4

This looked where the review above didn't, again through the built server. I found no new kind of bug,
but that review's bug is wider than it and README.md say.

### Bug: a leaver's recordings can go on being served when the server isn't full

**Input.** Start the server with `STET_MEMORY=64M`. Every upload is the ten bytes `0123456789`, and
none is refused.
1. Ana and Dani each list `quz` and `ayr`, and volunteer. Eva lists `ayr`, and ten others `quz`.
2. Ana shares 21 tips in `quz`. Each of the ten retells each tip but the first 100 times in `es`, with
   a title of 120 `😀`.
3. One of the ten shares a tip in `quz`, and Ana reserves it in `ayr`.
4. Ana sends `DELETE /me`, and gets 204.

**The right answer.** As above, by NOTES.md: within seconds her first tip should be 404, her 20 other
recordings 410, and Dani should get 201 for her reservation.

**What it did.** Two minutes later, and again a minute after a restart, all 21 still played with 200,
and Dani got 409 `reserved`. The server looked well: uploads, sign-ups, withdrawals and `/healthz` all
worked, and it went on to accept 17,685 more tips. Only the log showed it. A restart with
`STET_MEMORY=2G` put it right.

So staying below the memory limit isn't enough to avoid it. The table has the same 20 retold tips,
with other tips shared before Ana left. Those, and the ones accepted afterward, had 120 `😀`.

| Memory | Retellings' title | Other tips | Her recordings | Tips accepted afterward |
|-|-|-|-|-|
| 64 MB | 120 `😀` | none | still served, even after a restart | 17,685 |
| 64 MB | `Papa nativa` | 20,000 | still served, even after a restart | 7,434 |
| 256 MB | 120 `😀` | 115,000 | served for two minutes, until a restart | 36,778 |
| 64 MB | `Papa nativa` | none | withdrawn within a second | not counted |
| 128 MB, 256 MB or 2 GB | 120 `😀` | none | withdrawn within a second | not counted |

### For the owner to decide

I saw each of these. All but the last follow from rules in NOTES.md.
- **A volunteer can take another's reservation.** Beto holds `es`. Flor uploads one byte in `es`,
  withdraws it, and reserves the work with 201. Beto isn't told. If he repeats his request under its
  `Idempotency-Key`, he gets his first 201 again, though he holds nothing.
- **Correcting a retelling can hand its listeners to someone else's.** Beto retells a tip in `es`, and
  Dani later uploads junk in `es` from the same source. Celia is served Beto's until he corrects it,
  and then the junk, which is now the earlier one.
- **Withdrawing can lose a correction that's on its way.** Ana withdraws a tip's only recording while
  her correction is uploading. The tip is removed, so the upload gets 404, and she must share it anew.
- **Reach can count a route that can't be finished.** Dani (`es`, `ayr`) has made his 100 retellings of
  a tip. Beto's suggestion for `es` still has `two_step` 1, but Dani's `ayr` then gets 409 `tip_full`.
- **Raw audio loses its sample rate.** `audio/L16;rate=8000` gets 201, and is served as `audio/l16`,
  which doesn't tell a player how fast to play it.
- **A download that has begun outlasts a retraction** (rule 8). A listener who paused one of 32 MiB
  got the rest of it 40 s after the retraction.

### What I tried, and found right

- Data saved by the builds at 73c71ed, d5205a7 and 14e37a1. It gave the same answers, and kept its
  idempotency keys and the last one's reservation. Relabelling and leaving then worked.
- The real limit of 100,000 recordings, before and after a kill. Relabelling and retracting worked
  there, and leaving took 10 s, without holding up another member who left.
- 200 requests for suggestions at once from those tips, in 2.5 s. With 550 volunteers of 20 varieties,
  and 980 tips each told in 100 of 1,000 varieties, one request took 0.4 s.
- Uploads that are chunked, cut short, compressed, partial or a byte too large. A retry while the first
  try hangs, one key from two members, and logging out during an upload.
- Listening and correcting while a stranger stalls 1,000 uploads, and withdrawing during downloads.
- `HEAD`, conditions by date, names with accents and apostrophes, and paging while tips come and go.
- A journal that's cut short, emptied, removed or has a bit flipped, which stops the server starting.
  The exception is one cut short after a kill: it opened without the later half of its 100 tips, and
  only logged a torn line. That's the library's way of starting, so I don't count it as a bug.
- Audio files that are swapped or missing, which get 503. A data folder that's copied or reached
  through a link, and a second server on the same one, which is refused.
- On a full 64 MB server: listening, suggestions, giving up a reservation and logging out. Retracting
  and withdrawing both stop at about 343 retellings. Near there, each was once refused where the other
  worked, and the retraction worked when sent again.

I didn't try a full disk, or changing the clock.
