# Notes

## Open questions
- Should a reservation end for a label that was changed before labels ended reservations? For now it
  doesn't, since the old label isn't kept. Such a reservation lapses within a week.

## Rules that must always hold
1. I'm served a tip in a variety that I listed, with the fewest retellings behind it.
2. When I correct my tip, every retelling descended from the old recording is marked outdated, and
   nobody is served one, or asked to retell one, again.
3. Nobody else can replace or remove what I said, or change my list of languages.
4. As a volunteer, I'm only asked to work between languages that I listed.
5. A suggestion's reach counts each new listener once, however many routes lead to them, and the
   suggestion that reaches the most comes first.
6. A recording that the service has accepted isn't lost, and keeps its place in its chain.
7. My list of languages is shown only to me. Volunteers see only counts of members.
8. Once I retract my recording, nobody is served it or anything retold from it, or is asked to retell
   one of them. Nobody else can retract it, and nothing outside its branch changes.
9. A player is never sent part of one recording as if it were part of another.
10. At most one volunteer holds a tip in a variety. While I hold it, nobody is asked for it, and
    nobody else can give it up for me.
11. I only ever hold work that I could do now: between languages that I listed, from a recording
    that's current. A reservation that has ended never comes back.
12. Nobody else is told who holds a reservation, since that would show my languages.
13. A reservation never refuses anyone's upload, correction, retraction or withdrawal, and never
    changes what a listener is served.
14. Nobody else can relabel my recording.
15. Relabelling never changes any audio or chain, never outdates a recording, and never makes one
    current again.
16. When I leave, my reservations end, and every recording that I could have withdrawn myself is
    withdrawn.
17. Nobody can get ahead of my equally close recording in its variety by relabelling or correcting
    one that wasn't already ahead of it there.
18. Whether a new label ends my reservation never depends on my languages.

## Other rules
- Anyone may join, and every member may hear every tip. There's no moderator: only a recording's
  maker can correct, relabel, retract or withdraw it. So a noisy first retelling is served ahead of
  equally close later ones, and enough accounts can fill a tip or the server, or inflate a reach.
- A variety is any tag of up to 35 lower-case letters, digits and hyphens that starts with a letter
  and doesn't end in a hyphen. A member lists at most 20.
- Varieties match exactly. Someone who lists only `quz` (Cusco Quechua) isn't served `quy` (Ayacucho
  Quechua), and can list both.
- A member's list limits what they're asked and served, and not what they may upload or relabel.
- A new listener is a member who can't be served the tip now. That includes volunteers, and those
  who only have an outdated version. It leaves out those who list a variety that's reserved for the
  tip, as if that were already recorded.
- A two-step route counts only if the other volunteer is a new listener too.
- Reach is exact, even though counts can hint at someone's languages.
- A suggestion's source is the volunteer's own closest recording. Equal reaches go by more direct
  listeners, fewer retellings, the older tip, and then the order of the volunteer's list.
- Each suggestion's reach is counted as if it were the only one recorded. Until a retelling is
  reserved, several volunteers may be asked for it.
- A reservation is never a source. It keeps its own source, even if a closer one appears.
- A reservation ends when its time is up, which runs while the server is stopped; when its holder
  gives it up or leaves; when anyone adds a recording in its variety to the tip, or relabels one into
  it, however old; when its source is outdated, withdrawn or given another variety; when the tip has
  no room for its holder's retelling; or when its holder stops volunteering, or no longer lists both
  varieties. Nothing else ends it, even if nobody needs the retelling any more. A new title doesn't,
  and nor does a label that repeats the variety. Its holder may reserve again.
- A volunteer holds at most ten reservations. Asking again doesn't extend one, but they may give it
  up and reserve it anew, as often as they like. So enough accounts can keep work out of everyone's
  suggestions, though anyone may still record it.
- A request to reserve that repeats an `Idempotency-Key` gets the first reply, even if that
  reservation has since ended.
- A volunteer may correct their own retelling. The correction keeps its source, and only that branch
  is outdated.
- An outdated recording can't be retold or corrected (409), even if the upload began before it was
  outdated. The one exception is that a speaker may correct their latest original after retracting
  it, within the usual limits. The tip is then current from that correction.
- Relabelling uses none of a tip's room or a member's quota, and works when either is full. The old
  label isn't kept. A request that repeats an `Idempotency-Key` gets the first reply, and doesn't
  undo a later label.
- A retraction can't be undone. No quota or full tip refuses it, it uses up no limit, and on a full
  server it works wherever a withdrawal would. It ignores an `Idempotency-Key`, since a repeat
  changes nothing.
- A retracted recording is refused with the same `outdated` as a corrected one, and
  `?even_if_outdated=true` still plays it until it's withdrawn.
- Withdrawing or leaving outdates nothing, so retellings are still served and suggested. A speaker
  who wants the advice stopped retracts it first. Once they've left, or lost their password, which
  can't be reset, nobody can.
- A withdrawn recording can't be retold, but can still be corrected or retracted.
- A tip with no audio left is removed, so it can then only be shared anew, and not corrected or
  retracted.
- Audio is stored as it was sent, and isn't checked to be sound. It's 1 byte to 32 MiB, and a title
  is at most 120 characters. Its Content-Type is kept without parameters, such as `;rate=8000`.
- A member may store 1 GiB, in 100,000 recordings. Outdated ones count until they're withdrawn. Past
  that, an upload gets 403 `over_quota` or 507 `too_many_files`.
- A tip holds 1,000 retellings, at most 100 of them from one member, and 99 corrections by its
  speaker. Outdated and withdrawn ones count. Past that, an upload gets 409 `tip_full`, and the tip
  isn't suggested to that member. Reach doesn't ask whether a route's second step would have room.
- A request for several ranges, or with an `If-Range` that isn't the recording's ETag, gets the whole
  recording.
- At a recording's own link, the reply to a `Range` with no `If-Range` has a download's headers. No
  cache keeps it, and it can't run as a page. So has the reply to an `If-Range` that's sent twice or
  isn't UTF-8.
