# Farm Tips Retold Aloud

This is an HTTP service for Andean potato farmers who share spoken advice in Quechua, Aymara and
Spanish, and for the volunteers who retell it for their neighbors. It plays each listener the most
direct version that they understand, and it tells each volunteer what would help most to record next.

- A **tip** is one piece of advice, with all of its recordings. The first is its speaker's
  **original**, which is recording 0.
- A **variety** is a language or a dialect, named by a tag such as `quz` (Cusco Quechua), `ayr`
  (Central Aymara) or `es` (Spanish). Each member lists the varieties that they understand.
- A **retelling** is a recording that someone made from another recording, its **source**. A retelling
  can be retold in turn, which makes a **chain**. A listener's **closest** recording is the one that
  they understand with the fewest retellings behind it.
- A **suggestion** is a retelling that a volunteer is asked to make. Its **reach** is the number of
  members who can't follow the tip now and then could, either directly or once a second volunteer has
  retold it again. A volunteer can **reserve** a suggestion, so that nobody else is asked for it.
- A recording is **current** until it, or one earlier in its chain, is corrected or taken back. It's
  then **outdated**, and is nobody's closest recording.

## Try it

Build the server and start it. It prints `ready 8080`, and saves its data in the folder data/.

    stet build
    tmp/main

Run the rest in a second terminal, against a server that has no data yet. You need `jq`, and `curl`
7.82 or later. First, three members join. Beto volunteers in Quechua and Spanish, and Celia
understands only Spanish.

```sh
api=127.0.0.1:8080
join() { curl -s $api/join --json "{\"name\": \"$1\", \"password\": \"a long password\"}" | jq -r .token; }
ana="Authorization: Bearer $(join ana)"
beto="Authorization: Bearer $(join beto)"
celia="Authorization: Bearer $(join celia)"
curl -s -X PUT $api/me/languages -H "$beto" --json '{"understands": ["quz", "es"], "volunteer": true}' | jq -c .
curl -s -X PUT $api/me/languages -H "$celia" --json '{"understands": ["es"]}' | jq -c .
```
```text
{"understands":["quz","es"],"volunteer":true}
{"understands":["es"],"volunteer":false}
```

Ana shares a tip in Quechua, and Beto is asked to retell it in Spanish, which would reach Celia. A few
words stand in for the audio here. To send a real recording, write `--data-binary @FILE`.

```sh
ogg="Content-Type: audio/ogg"
tip=$(curl -s "$api/tips?variety=quz&title=Papa" -H "$ana" -H "$ogg" --data-binary 'Ana speaks' | jq -r .tip)
curl -s $api/suggestions -H "$beto" | jq -c '.suggestions[] | {title: .source.title, record_in, reach}'
```
```text
{"title":"Papa","record_in":"es","reach":1}
```

Beto reserves that work, and uploads his retelling of recording 0.

```sh
curl -s -X POST "$api/tips/$tip/recordings/0/reservation?variety=es" -H "$beto" | jq -c '{record_in}'
curl -s "$api/tips/$tip/recordings/0/retellings?variety=es" -H "$beto" -H "$ogg" --data-binary 'Beto retells' |
  jq -c '{number, source, retellings}'
```
```text
{"record_in":"es"}
{"number":1,"source":0,"retellings":1}
```

Celia asks for her closest recording, and hears his.

```sh
curl -s -w '\n' $api/tips/$tip/closest/audio -H "$celia"
```
```text
Beto retells
```

Ana corrects her advice. Beto's retelling is now outdated, so Celia is told that in place of hearing it.

```sh
curl -s "$api/tips/$tip/recordings/0/correction?variety=quz" -H "$ana" -H "$ogg" --data-binary 'Ana corrects' |
  jq -c '{number}'
curl -s $api/tips/$tip/closest -H "$celia" | jq -c '{error}'
```
```text
{"number":2}
{"error":"outdated"}
```

## Changing a recording

The member who made a recording can change it in four ways.

- **Correct** it if the advice is wrong. That uploads a replacement, and outdates the old recording
  and everything that was retold from it.
- **Retract** it to outdate the same recordings, with no replacement.
- **Relabel** it if only its variety or its title is wrong. That outdates nothing.
- **Withdraw** it to delete its audio and title. That outdates nothing either, so its retellings are
  still played and suggested. To stop the advice, retract it first.

A member who **leaves** has all of their recordings withdrawn within 30 seconds, if the server has
room to make the changes.

## Routes

Every route but `/join`, `/login` and `/healthz` needs the token. A refusal is
`{"error": code, "message": …}`. NOTES.md has the limits and the finer rules.

| Route | What it does |
|-|-|
| `POST /join`, `POST /login` | Take a `name` and a `password`, and return your `id` and a `token`. |
| `POST /logout` | Ends this session. |
| `DELETE /me` | Leaves. Ten minutes after a login, it needs the `password`. |
| `GET`, `PUT /me/languages` | Show or replace the varieties that you understand, best liked first, and whether you volunteer. |
| `POST /tips` | Uploads a new tip. |
| `POST /tips/:id/recordings/:number/retellings` | Uploads a retelling of that recording. |
| `POST /tips/:id/recordings/:number/correction` | Uploads a correction. |
| `POST /tips/:id/recordings/:number/retraction` | Retracts the recording, and returns it. It has no body, and is safe to repeat. |
| `PATCH /tips/:id/recordings/:number` | Relabels the recording from JSON such as `{"variety": "quz", "title": "Papa"}`, and returns it. |
| `DELETE /tips/:id/recordings/:number` | Withdraws the recording. |
| `GET /tips?limit=&from=` | Lists the tips, newest first, each with its latest `original` and your `closest`, which may be null. |
| `GET /tips/:id` | Lists a tip's recordings, each with its `source`, its count of `retellings`, and whether it's `outdated`. |
| `GET /tips/:id/closest`, `…/closest/audio` | Show or play your closest recording. If there's none, the answer is 404 `outdated` or `not_retold`. |
| `GET /tips/:id/recordings/:number/audio` | Plays that recording. An outdated one gets 410 unless you add `?even_if_outdated=true`, and a withdrawn one always does. |
| `GET /suggestions?limit=` | Lists a volunteer's suggestions, largest reach first. Each has a `source`, a variety to `record_in`, and a `reach`, which is `direct` plus `two_step`. |
| `POST /tips/:id/recordings/:number/reservation?variety=&seconds=` | Reserves a suggestion for 1 to 604,800 seconds, or two days by default. It answers 201 with the `source`, `record_in`, and `until`, when it lapses. |
| `GET /me/reservations` | Lists the reservations that you hold, soonest to lapse first. |
| `DELETE /me/reservations/:tip/:variety` | Gives yours up. It answers 204 even if you don't hold it. |
| `GET /healthz` | Answers 200 while the server is up. |

An upload's body is the audio, with an `audio/…` Content-Type. Its query has the `variety`, and may
have a `title`. Send an `Idempotency-Key` header to retry it safely.

A page has 50 tips or 20 suggestions, unless `limit` asks for another number from 1 to 200. For the
next page of tips, pass the reply's `next` as `from`. It's null on the last page.

A player should use the `audio` link that `…/closest` returns. That link always names the same
recording, so the player can seek in it with a `Range` header.

Reach is exact, and anyone may volunteer. So a stranger who compares their suggestions before and
after a neighbor joins can work out which varieties that neighbor listed.

## Running a server

| Environment variable | What it sets |
|-|-|
| `HOST`, `PORT` | The address to listen on, which is 127.0.0.1:8080 by default. |
| `HOSTS` | The names that the server answers to. |
| `DATA` | The folder to save in, which is data/ by default. |
| `STET_MEMORY` | The most memory that the server may use, such as `2G`. By default it's all that the machine or its container has. |

**Take a backup before you upgrade,** since an earlier build may not open the data afterward. Stop the
server, and copy its data folder.

**The server is full once three quarters of `STET_MEMORY` is in use,** because it keeps everything but
the audio in memory. A restart with a larger value makes room. Until then:

- It refuses new tips with 507, and can refuse a login, a correction or a new label too.
- It may have no room to work on a very long chain, even to retract or withdraw from it. At 64 MB,
  with 1,000 retellings of one tip that all have the longest title, that tip's audio and volunteers'
  suggestions get 503.
- A leaver's recordings stay in any tip that it has no room to change. It tries again every ten
  seconds, and logs how many tips are waiting. They hold up nothing else.

A small server can also run short for a moment before it's full. An upload then gets 503, or 500
`unsure` if it may have been saved, and can be retried with its `Idempotency-Key`.

Suggestions look at every tip, so they slow down as tips and mixes of varieties are added, and one
account can add many of both. With 3,000 members, a volunteer of 20 varieties waited 0.1 s for 80,000
ordinary tips, and 1.6 s for 22,000 that were each told in a different four varieties. A request is
given 30 s.

## What's proved

`stet prove` proves these for every input.

**Chains**
- Every chain leads back to an original, and its count of retellings is exact.
- A correction or a retraction outdates the old recording and all of its descendants, and no other.
  Of a tip's originals, only the latest can be current.
- However full a tip is, it accepts a retraction from the recording's maker, and a new label too if the
  recording is current and has its audio. A label changes only the fields that were given, and a new
  variety sends the recording to the back of the tip's *line*. That's the order that settles ties,
  which NOTES.md describes.
- No route changes another member's languages, or adds, relabels or withdraws a recording in their
  name. None outdates anything but the caller's recordings and their descendants, makes an outdated
  recording current, or changes a recording's audio, source, maker or time, except to withdraw the
  audio. None lets a recording jump the line. These are also checked at every save.

**Listening**
- A listener is served a current recording in a variety that they listed, with the fewest retellings
  behind it. A tie goes to the variety that they listed first, and then by the line. They're refused
  only if no such recording has its audio.
- Their recording doesn't lose them to an equally close one in its variety when another is relabelled,
  or is corrected without outdating it.
- A recording's link gives that recording's audio, unless it's withdrawn, or it's outdated and
  `even_if_outdated` wasn't asked for.

**Suggestions**
- Every volunteer gets a list, and nobody else does. Each suggestion goes from their closest recording
  to another variety that they listed. It has a new listener, isn't recorded or reserved yet, appears
  once, and is one that the tip would accept from them.
- Its `reach`, `direct` and `two_step` are exact, and count each listener once.
- The largest reach comes first, then the most direct listeners, then the fewest retellings. A needed
  retelling is left out only if its tip has no room for it, or the page is full and nothing in it
  reaches fewer.

**Reservations**
- A tip has at most one holder in each variety. Nobody else can reserve in your name, or take over,
  alter or give up what you hold, though they can end it by changing the tip.
- A reservation is granted only for a retelling that has a new listener, from the volunteer's closest
  recording, and is set to lapse when they asked. Asking again changes nothing.
- Whatever is held hasn't lapsed, has a source that's current and has its audio, and is between two
  varieties in which its holder volunteers.
- It ends when its source gets a new variety, or any recording of its tip is relabelled into its own.
- One that has ended isn't brought back by time passing, a change to its tip, or its holder's new list.
- `GET /me/reservations` shows all that the caller holds, and nothing else.

**A member's languages**
- Your list makes no difference to what another member gets from `GET /me/languages` or the `GET`
  routes under `/tips`, to which reservations they hold, or to whether a label ends a reservation.
  That says nothing of timing, suggestions or requests to reserve.

The proofs cover working out a change or a reply. They don't rule out a panic, or running out of time
or memory. They trust the store's library, and that a removed tip's id is never used again.

## What's only tested

`stet test --thorough --scripts` runs the tests. The scripts in slow/ are run by hand, as each
describes at its top.

- Each route passes on the right member and inputs, saves the change, and sends the answer. Random
  histories are compared with a plain model of the service.
- `GET /tips` and `GET /tips/:id` are right, and so are each recording's title, maker, time and link.
- Sign-in, page sizes, quotas, the size of a tip, the limit of ten reservations, and which refusal
  comes first are as described. The limit of 100,000 recordings is tested at four.
- A correction that takes its recording's place in line is served to that recording's listeners.
- Tied suggestions and a member's reservations come in the right order.
- A reservation is granted whenever it should be, and ends in just the ways that NOTES.md lists.
  One of two simultaneous requests wins it. Setting the clock back doesn't restore one that lapsed a
  few seconds earlier.
- Leaving deletes the member's list and reservations, and withdraws their recordings in time, even
  after a crash or on a full server.
- Whatever was accepted survives crashes, power losses and simultaneous requests. A correction, a new
  label or a retraction is saved whole or not at all.
- A saved copy or a resumed download gets the whole correction or a refusal, and a range of a link is
  that part of that recording.
- No reply tells which member has which list, or who holds a reservation. A listed variety isn't
  logged, and is gone from the disk a day after its member leaves.
- The largest recording and the longest chain work in the built server. Suggestions stay within a
  request's memory with 150,000 tips, and take a limited amount of work with 20,000 mixes of varieties.
