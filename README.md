# Farm Tips Retold Aloud

An HTTP store for spoken farm tips. Volunteers retell them in other languages, each listener is
served the closest retelling that they understand, and each volunteer is told what to record next,
and can reserve it. NOTES.md has the finer rules.

## Running it

    stet build
    tmp/main

It listens on 127.0.0.1:8080 and saves in data/. `HOST`, `PORT` and `DATA` change those, and `HOSTS`
lists the names that it answers to. With any two recordings named tip.ogg and retold.ogg:

```sh
api=127.0.0.1:8080
field() { python3 -c "import json, sys; print(json.load(sys.stdin)['$1'])"; }
join() { curl -s $api/join --json "{\"name\": \"$1\", \"password\": \"a long password\"}" | field token; }
ana="Authorization: Bearer $(join ana)"
beto="Authorization: Bearer $(join beto)"
celia="Authorization: Bearer $(join celia)"
ogg="Content-Type: audio/ogg"

curl -X PUT $api/me/languages -H "$beto" --json '{"understands": ["quz", "es"], "volunteer": true}'
curl -X PUT $api/me/languages -H "$celia" --json '{"understands": ["es"]}'

# Ana shares a tip in Quechua. Beto is asked to retell it in Spanish.
tip=$(curl -s "$api/tips?variety=quz&title=Papa" -H "$ana" -H "$ogg" --data-binary @tip.ogg | field tip)
curl $api/suggestions -H "$beto"

# He reserves that for an hour, so nobody else is asked for it while he's recording.
curl -X POST "$api/tips/$tip/recordings/0/reservation?variety=es&seconds=3600" -H "$beto"
curl $api/me/reservations -H "$beto"

# His upload ends the reservation, and Celia hears it.
curl "$api/tips/$tip/recordings/0/retellings?variety=es" -H "$beto" -H "$ogg" --data-binary @retold.ogg
curl $api/tips/$tip/closest/audio -H "$celia" -o heard.ogg

# Ana gives her recording a better title. The advice is the same, so Celia is still served Beto's.
curl -X PATCH $api/tips/$tip/recordings/0 -H "$ana" --json '{"title": "Papa nativa"}'

# Ana corrects the advice, and Celia is now told that the Spanish is outdated.
curl "$api/tips/$tip/recordings/0/correction?variety=quz" -H "$ana" -H "$ogg" --data-binary @tip.ogg
curl $api/tips/$tip/closest -H "$celia"

# Ana then finds that the correction, which is recording 2, is wrong too, and takes it back.
curl -X POST $api/tips/$tip/recordings/2/retraction -H "$ana"
```

## Routes

All but `/join`, `/login` and `/healthz` need the token. A refusal is `{"error": code, "message": …}`.

| Route | What it does |
|-|-|
| `POST /join`, `POST /login` | Take a `name` and a `password`, and return a `token` |
| `POST /logout`, `DELETE /me` | End the session, or the account. Ten minutes after a login, leaving needs the `password` |
| `GET`, `PUT /me/languages` | The varieties that you understand, best liked first, and whether you volunteer |
| `POST /tips` | Uploads a new tip, as its recording 0 |
| `POST /tips/:id/recordings/:number/retellings` | Uploads a retelling made from that recording |
| `POST /tips/:id/recordings/:number/correction` | Uploads a replacement for your recording, and outdates it and its descendants |
| `PATCH /tips/:id/recordings/:number` | Relabels your recording, from JSON such as `{"variety": "quz", "title": "Papa"}`, and answers 200 with it |
| `POST /tips/:id/recordings/:number/retraction` | Outdates your recording and its descendants, with nothing in its place. It has no body, answers 200 with that recording, and is safe to retry |
| `DELETE /tips/:id/recordings/:number` | Withdraws your recording's audio and title |
| `GET /tips?limit=&from=` | Tips, newest first, each with its latest `original` and your `closest`. A retracted tip's are outdated and null. Pass `next` as `from` |
| `GET /tips/:id` | All of a tip's recordings, each with its `source`, `retellings` and `outdated` |
| `GET /tips/:id/closest`, `…/closest/audio` | The current recording with the fewest retellings that you understand. If there's none, 404 `outdated` or `not_retold` |
| `GET /tips/:id/recordings/:number/audio` | That recording. An outdated one is 410, unless you add `?even_if_outdated=true`. A single `Range` gets 206, or 416 if it starts past the end |
| `GET /suggestions?limit=` | For a volunteer: a `source`, the variety to `record_in`, and its `reach`, which is `direct` plus `two_step` |
| `POST /tips/:id/recordings/:number/reservation?variety=&seconds=` | Reserves one of your suggestions, for 1 to 604,800 seconds, or two days by default. It has no body, and answers 201 with the `source`, `record_in`, and `until`, when it lapses |
| `GET /me/reservations` | The `reservations` that you hold, soonest to lapse first, then by the older tip and the variety |
| `DELETE /me/reservations/:tip/:variety` | Gives yours up. It's 204 even if you don't hold it |

An upload's body is the audio, with an `audio/…` Content-Type. Its query has the `variety`, such as
`quz`, `ayr` or `es-pe`, and may have a `title`. Send an `Idempotency-Key` header to retry it safely.

**The closest recording has the fewest retellings,** then the variety that you listed first, and then
the best place in its tip's line. That goes for a suggestion's source too.
- A new recording joins the back of the line. So does one whose variety is changed, even back to what
  it was.
- A correction takes the place of the recording that it replaces, if that has the same variety and
  still has its audio. Any other correction joins the back.
- Nothing else moves a recording. Those saved before there was a line stand in order of number.

**Relabel when the variety or the title is wrong, and correct when the audio is.** A correction
outdates every retelling made from the old recording. Relabelling outdates nothing, and listeners
and suggestions go by the new variety at once. A field that's left out or null stays as it was, and
`"title": ""` empties the title. Both have an upload's limits. A bad body gets 400, and otherwise
the first of these that applies is the answer:
1. 404, if there's no such tip or recording.
2. 403 `not_yours`, if you didn't make it.
3. 409 `outdated`.
4. 409 `withdrawn`.

**A reservation takes a retelling out of everyone's suggestions,** and the tip's others are counted
as if it were recorded. It stops nobody from recording it anyway. A bad query gets 400, and otherwise
the first of these that applies is the answer:
1. 403 `not_volunteer`.
2. The 404 or 409 that your retelling of that source would get.
3. 200 with your reservation, unchanged, if you already hold that tip and variety.
4. 409 `reserved`, if someone else does.
5. 409 `not_suggested`, unless it would be in your suggestions, however far down.
6. 409 `too_many_reservations`, if you hold ten.

**A player should use the `audio` link from `…/closest`,** which always names the same recording, so
it can seek. `…/closest/audio` can change between two requests, so it sends the whole recording
unless the `Range` comes with an `If-Range` that names it.

**Counts can hint at someone's languages.** No reply names who was counted, but reach is exact, and
anyone may join and volunteer. A stranger who compares their suggestions before and after a neighbor
joins can work out which varieties that neighbor listed.

**Leaving ends your reservations at once, and withdraws your recordings within 30 seconds.** The
exception is a tip that the server has no room to change, such as a very long chain when its memory
is full. Your recordings in that tip are served until there's room. It's tried again every ten
seconds, and holds up neither your other tips nor anyone else's leaving. The log says how many are
waiting, and a restart with a larger `STET_MEMORY` makes room.

**Withdrawing or leaving doesn't stop a tip's retellings.** To stop the advice, retract it first.

## What's proved

A recording is *current* until it's outdated. Withdrawing it only takes away its audio and title.

**Chains, corrections and retractions**
- Every chain leads back to an original, and its count of retellings is exact.
- A correction or a retraction marks the old recording and all of its descendants outdated, and no
  other. No current recording descends from an outdated one.
- A tip accepts a retraction from the recording's maker and nobody else, however full it is. It adds
  nothing, and changes nothing if the recording is already outdated.
- Of a tip's originals, only the latest can be current. No outdated recording can be corrected,
  except that one.
- No route changes another member's languages, adds or removes audio in another's name, outdates
  anything but the caller's recordings and their descendants, or makes an outdated recording current
  again. These are also checked at every save.

**Relabelling**
- A tip accepts a new label from the recording's maker and nobody else, however full it is. The
  recording must be current and have its audio. A refusal changes nothing.
- The fields that were given change, and a new variety sends the recording to the back of the line.
  Nothing else in the tip changes, so its audio, chains and outdated marks stay as they were.
- No route relabels another member's recording, or one that's outdated or withdrawn. None swaps a
  recording's audio, or changes its source, maker or time. These are also checked at every save.

**Listening**
- `…/closest` and `…/closest/audio` pick a recording that's current, has its audio, and is in a
  variety that the listener listed. They refuse only if there's none.
- Of those, they pick the one with the fewest retellings behind it. A tie goes to the variety listed
  first, and then by the line.
- A retelling or a correction gets the place in line that's described above. No route moves a
  recording unless its variety changes, or puts one anywhere but the back, unless it replaces its
  maker's own in the same variety. That's also checked at every save.
- A recording that someone is served doesn't lose them to an equally close one in its variety when
  another recording is relabelled, or is corrected without outdating it.
- A link to a recording gives that recording's audio, unless it's withdrawn, or it's outdated and
  `even_if_outdated` wasn't asked for.

**Suggestions,** from all the saved lists and tips to the reply
- Every volunteer gets a list, and nobody else does.
- Each suggestion goes from the volunteer's closest recording of the tip that it names, to another
  variety that they listed. That retelling has a new listener, doesn't exist yet, isn't
  reserved, is in the list only once, and is one that the tip would accept from them.
- Its reach is exactly the number of members whom it newly reaches in one step or two, each counted
  once. `direct` is exact too, and `two_step` is the rest. A reserved variety counts as recorded.
- The largest reach comes first, then the most direct listeners, then the fewest retellings.
- There are at most `limit`. A retelling that the volunteer could make for a new listener is left
  out only if its tip has no room for it, or the list is full and nothing in it reaches fewer.

**Reservations**
- A tip has one holder at most in each variety. Nobody else can reserve in your name, or take over,
  alter or give up a reservation that you hold. That's also checked at every save. Others can still
  end it by changing the tip, as by recording your variety, or retracting or relabelling your source.
- A reservation ends when its source's variety changes, or any recording of its tip is relabelled into
  its own. That's also checked at every save.
- Whatever is held hasn't lapsed, its source is current and has its audio, and its holder volunteers
  and lists both varieties, which differ.
- A new reservation is only granted for a retelling that has a new listener, from the volunteer's
  closest recording. It's set to lapse after the time that they asked for. That it doesn't end
  sooner without cause is only tested. Asking again changes nothing.
- `GET /me/reservations` shows all that the caller holds, and nothing else.
- One that has ended isn't brought back by time passing, by a change to its tip, or by its holder
  changing their languages. That's also checked whenever a recording's variety or a list changes.

**A member's languages**
- Your languages make no difference to what another member gets from `GET /me/languages` or the five
  `GET` routes under `/tips`, even in a refusal. Nor do they change which reservations others hold.
- Whether a new label ends a reservation doesn't depend on anyone's languages.
- That says nothing of timing, suggestions or requests to reserve, and the last two can give hints,
  since reach counts you by your languages.

**Where the proofs stop**
- They don't rule out a panic, or running out of time or memory. They trust the store's library, and
  that a removed tip's id is never used again.
- They cover working out a change or a reply. That each route then saves or sends it is only tested.
- Of a recording that's shown, they cover its tip, number, variety, source, retellings and whether
  it's outdated. They don't cover its title, maker, time or `audio` link.
- Suggestions and uploads agree on whether a tip has room, but how much room it has is only tested.
- They count the recordings of someone who has left until those are withdrawn, which is only tested.
  So is that leaving deletes their list and their reservations.

## What's only tested

- That each handler passes on the right member and inputs, saves the change, such as a correction,
  a new label or a retraction, and sends the answer. Random histories, in which members also leave,
  are compared with a plain model. That also covers `GET /tips` and `GET /tips/:id`, the titles that
  are shown, and that tied suggestions go by the older tip and then the volunteer's list.
- That the correction of the recording that a listener is served is then served to them, if it takes
  its place in line.
- Which refusal a relabelling gets first, and that it uses no quota and works when that's full.
- That a reservation is granted whenever it should be, which refusal comes first, the limit of ten,
  and the order of the list. That giving it up ends it, as do a new recording in its variety and a
  full tip, and that nothing but what NOTES.md lists does. The random histories include reservations.
- That reservations survive crashes, and that one of two simultaneous requests wins. A lapsed one is
  deleted within seconds, and setting the clock back after that doesn't restore it.
- That a saved copy (`If-None-Match`) or a resumed download (`Range` and `If-Range`) gets the whole
  correction or a refusal, and that caches are told to ask before each use.
- That a range of a recording's link is those bytes of that recording. With `If-Range` it has the
  same headers as the whole. Without, no cache may keep it, and it can't run as a page.
- That the replies to uploads and relabelling give away nothing of another member's languages, that
  suggestions don't tell which member has which list, and that nobody is told who holds a
  reservation. Those tests run the server twice with different secrets, and compare what every route
  tells the others. Another checks that a listed or reserved variety isn't logged, and is gone from
  the disk a day after its member leaves.
- A member's quota, which the library checks at each upload. The 1 GiB is filled through the built
  program, on a machine with 2 GiB of free disk. The limit on the number of recordings is tested at
  four, and not at 100,000.
- Sign-in, the size limits, and each refusal's status and code.
- That a leaver's recordings are withdrawn in time, despite crashes, and if an earlier build left that
  undone. Scripts try it on a full server of 64 MB, against what can be withdrawn there by hand.
- That accepted recordings survive crashes, power losses and simultaneous uploads, and that a
  correction, a new label or a retraction is saved whole or not at all, even on a full disk.
- That a retraction works when its maker's quota is full, and when the built server's memory is
  (slow/full.stet, which is run by hand). With little memory, a full server refuses to retract or
  withdraw from a very long chain. At 256 MB, it did both for one of 1,000.
- The largest recording and the longest chain, through the built program.
- That suggestions stay within a request's memory, with 150,000 tips or many mixes of varieties.
- That suggestions from 20,000 mixes of varieties take a limited amount of work.

## How long suggestions take

Suggestions look at every tip, and count the members once for each mix of varieties that tips are
told in. So one account that shares tips in many mixes still slows every volunteer down, and more
so with more members. A request is given 30 s. These were timed by hand. Each member listed one to
three of 40 varieties, and a tenth of them volunteered.

| Members | Tips | A volunteer of 3 varieties | Of 12 | Of 20 |
|-|-|-|-|-|
| 3,000 | 80,000, each told in one or two varieties | 0.03 s | 0.06 s | 0.1 s |
| 300 | 20,000, each in a different four | 0.03 s | 0.15 s | 0.3 s |
| 3,000 | 22,000, each in a different four | 0.07 s | 0.8 s | 1.6 s |

Those had no reservations. With 2,000 held, a store like the first took about 0.1 s longer, and
reserving took 1 ms. Reserving goes through the tip's other reservations while other writes wait:
with 4,600 on one tip of 990 retellings, which takes 460 accounts, it took 0.08 s. Changing a
recording's variety goes through them too, and there took up to 0.15 s, against 0.01 s for a title.
That grows in proportion, and a change is given about 1 s.

## How long leaving takes

A member with 100,000 tips, which is the most allowed, had them all withdrawn in about 8 s. Another
who left meanwhile waited 0.1 s. These were timed by hand too.
