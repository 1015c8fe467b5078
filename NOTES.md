# Notes

## Open questions
- **Does a two-step route count if the other volunteer can already understand the tip?** Here it
  doesn't. They could retell the tip today, so the suggested recording would open no route, and
  counting it would ask people for recordings that nobody needs. A route counts when the suggested
  recording is what lets the other volunteer understand the tip.
- **Who keeps out a wrong or harmful recording?** The spec names no moderator. Anyone may join and
  record, and only the member who made a recording can correct or withdraw it.
- **Do neighboring varieties count as understood?** Here they don't: someone who lists only `quz`
  (Cusco Quechua) isn't served `quy` (Ayacucho Quechua). They can list both.

## Rules that must always hold
1. I'm served a tip in a variety that I listed, with the fewest retellings behind it.
2. When I correct my tip, every retelling descended from the old recording is marked outdated, and
   nobody is served one, or asked to retell one, again.
3. Nobody else can replace or remove what I said, or change my list of languages.
4. As a volunteer, I'm only asked to work between languages that I listed.
5. A suggestion's reach counts each new listener once, however many routes lead to them, and the
   suggestion that reaches the most comes first.
6. A recording that the service has accepted isn't lost, and keeps its place in its chain.
