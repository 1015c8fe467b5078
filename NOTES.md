# Notes

## Rules that must always hold
1. I'm served a tip in a variety that I listed, with the fewest retellings behind it.
2. When I correct or retract my recording, it and every retelling descended from it are outdated for
   good, and nothing outside that branch is. Nobody is served one, or asked to retell one, again.
3. Nobody else can correct, relabel, retract or withdraw my recording, or change my list of languages.
4. As a volunteer, I'm only asked for work that I could do now, and only hold such work: between
   languages that I listed, from a recording that's current.
5. A suggestion's reach counts each new listener once, however many routes lead to them, and the
   suggestion that reaches the most comes first.
6. A recording that the service has accepted isn't lost, and stays in its chain. A new label never
   changes its audio, or whether any recording is outdated.
7. My list of languages is shown only to me. Volunteers see only counts of members, nobody else is
   told who holds a reservation, and whether a new label ends mine never depends on my list.
8. A player is never sent part of one recording as if it were part of another.
9. At most one volunteer holds a tip in a variety. While I hold it, nobody is asked for it, and nobody
   else can give it up for me. Once it has ended, it never comes back.
10. A reservation never refuses anyone's upload, correction, retraction or withdrawal, and never
    changes what a listener is served.
11. When I leave, my reservations end, and every recording that I could have withdrawn myself is
    withdrawn.
12. Nobody can get ahead of my equally close recording in its variety by relabelling or correcting
    one that wasn't already ahead of it there.

## Other rules

### Members and varieties
- Anyone may join, and every member may hear every tip. There's no moderator, so a noisy first
  retelling is served ahead of equally close later ones, and enough accounts can fill the server or
  inflate a reach.
- A variety is any tag of up to 35 lower-case letters, digits and hyphens that starts with a letter
  and doesn't end in a hyphen. A member lists at most 20.
- Varieties match exactly. Someone who lists only `quz` (Cusco Quechua) isn't served `quy` (Ayacucho
  Quechua), and can list both.
- A member's list limits what they're asked and served, and not what they may upload or relabel.

### Uploads and their limits
- Audio is stored as it was sent, and isn't checked to be sound. It's 1 byte to 32 MiB, and a title
  is at most 120 characters. Its Content-Type is kept in lower case, and without parameters such as
  `;rate=8000`.
- A member may store 1 GiB, in 100,000 recordings. Outdated ones count until they're withdrawn. Past
  that, an upload gets 403 `over_quota` or 507 `too_many_files`.
- A tip holds 1,000 retellings, at most 100 of them from one member, and 99 corrections by its
  speaker. Outdated and withdrawn ones count. Past that, an upload gets 409 `tip_full`, and the tip
  isn't suggested to that member. So ten accounts can fill a tip for good, though its speaker can
  share it anew.
- Relabelling and retracting use none of a tip's room or a member's quota, and work when either is
  full. On a full server, a retraction works wherever a withdrawal would.
- A request that repeats an `Idempotency-Key` gets the first reply, and changes nothing. So it doesn't
  undo a later label, or bring back a reservation that has ended. A retraction ignores the key.

### Changing a recording
- A volunteer may correct their own retelling, and the correction keeps its source.
- An outdated recording can't be retold or corrected (409), even if the upload began before it was
  outdated. The one exception is that a speaker may correct their latest original after retracting
  it, within the usual limits. The tip is then current from that correction.
- A withdrawn recording can't be retold, but can still be corrected or retracted.
- A tip with no audio left is removed, so it can then only be shared anew. Withdrawing its last audio
  makes a correction that's still uploading get 404.
- Once a speaker has left, or lost their password, which can't be reset, nobody can retract their tip.
- A label's field that's left out or null stays as it was, and `"title": ""` empties the title. Both
  fields have an upload's limits, and the old label isn't kept.
- A bad label gets 400. Otherwise the first of these that applies is the answer: 404, 403 `not_yours`,
  409 `outdated`, 409 `withdrawn`.

### The line
- A new recording joins the back of its tip's line. So does one whose variety is changed, even back to
  what it was.
- A correction takes the place of the recording that it replaces, if that has the same variety and
  still has its audio. Any other correction joins the back.
- Nothing else moves a recording. Those saved before there was a line stand in order of number.

### Playing
- A download that has begun outlasts a retraction.
- A single `Range` gets 206, or 416 if it starts past the end. A request for several ranges, or with an
  `If-Range` that isn't the recording's ETag, gets the whole recording.
- `…/closest/audio` can change between two requests, so it ignores a `Range` that has no `If-Range`.
- At a recording's own link, the reply to a `Range` with no `If-Range` has a download's headers. No
  cache keeps it, and it can't run as a page. So has the reply to an `If-Range` that's sent twice or
  isn't UTF-8.

### Suggestions
- A new listener is a member who can't be served the tip now. That includes volunteers, and those
  who only have an outdated version. It leaves out those who list a variety that's reserved for the
  tip, as if that were already recorded.
- A two-step route counts only if the other volunteer is a new listener too. Reach doesn't ask whether
  the tip would have room for their step.
- A suggestion's source is the volunteer's own closest recording. Equal reaches go by more direct
  listeners, fewer retellings, the older tip, and then the order of the volunteer's list.
- Each suggestion's reach is counted as if it were the only one recorded. Until a retelling is
  reserved, several volunteers may be asked for it.

### Reservations
- A request to reserve gets 400 for a bad query. Otherwise the first of these that applies is the answer:
  1. 403 `not_volunteer`.
  2. The 404 or 409 that your retelling of that source would get.
  3. 200 with your reservation, unchanged, if you already hold that tip and variety.
  4. 409 `reserved`, if someone else does.
  5. 409 `not_suggested`, unless it would be in your suggestions, however far down.
  6. 409 `too_many_reservations`, if you hold ten.
- Reservations that lapse together are listed by the older tip, and then by variety.
- A reservation is never a source. It keeps its own source, even if a closer one appears.
- A reservation ends in just these ways, even if nobody needs the retelling any more.
  - Its time is up. The time runs while the server is stopped.
  - Its holder gives it up, leaves, stops volunteering, or no longer lists both varieties.
  - Anyone adds a recording in its variety to the tip, or relabels one into it, however old.
  - Its source is outdated, withdrawn or given another variety.
  - The tip has no room for its holder's retelling.
- So uploading in a reserved variety, and then withdrawing, frees the work for someone else.
- A reservation that outlived a relabelling under an earlier build stays until it lapses or ends
  another way.
- A volunteer may reserve the same work again after an ending, as often as they like. So enough
  accounts can keep work out of everyone's suggestions.
