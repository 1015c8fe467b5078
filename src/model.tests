// A slow, plain version of the service, written from SPEC.md and NOTES.md. It calls none of the
// real code, and scenes/histories.tests compares the two. Members and tips are known by their
// positions.

pub data Person { languages: List<Text> = [], volunteers: Bool = false }

pub data Voice {
  by: Int?,  // None once its maker has left.
  language: Text,
  audio: Text,
  title: Text = "",
  source: Int?,
  is_corrected: Bool = false,
  is_retracted: Bool = false,
  is_withdrawn: Bool = false,
  ticket: Int = 0,  // The lowest is at the front of the line.
}

// A brief one lasts an hour, and any other outlasts the test.
pub data Hold { by: Int, tip: Int, source: Int, language: Text, is_brief: Bool }

pub data Model {
  people: List<Person>,
  tips: List<List<Voice>> = [],
  holds: List<Hold> = [],
  last_ticket: Int = 0,
}

fn Model.take_ticket(edit self) -> Int {
  @last_ticket += 1
  @last_ticket
}

// A recording, its source, and so on back to an original.
fn chain(voices: [Voice], number: Int) -> List<Voice> {
  var found: List<Voice> = [voices[number]]
  while found[found.size - 1].source is some(source) { found.push(voices[source]) }
  found
}

pub fn is_outdated(voices: [Voice], number: Int) -> Bool {
  chain(voices, number).any(voice => voice.is_corrected or voice.is_retracted)
}

pub fn latest_original(voices: [Voice]) -> Int {
  List
      .filled_by(voices.size, number => number)
      .filter(number => voices[number].source is none)
      .max()
    else panic("a tip starts with an original")
}

pub fn is_gone(voices: [Voice]) -> Bool { voices.all(voice => voice.is_withdrawn) }

pub fn served(voices: [Voice], person: Person) -> Int? {
  line = List.filled_by(voices.size, number => number).sorted_by(number => voices[number].ticket)
  for length in 1..=voices.size {
    for language in person.languages {
      for number in line {
        voice = voices[number]
        is_usable = not voice.is_withdrawn and not is_outdated(voices, number)
        if is_usable and voice.language == language and chain(voices, number).size == length {
          return number
        }
      }
    }
  }

  none
}

// The members who can't be served a tip now, and could be if it were also told in `language`. Each
// reservation counts as a recording.
fn Model.gained(self, tip: Int, language: Str) -> List<Int> {
  voices = @tips[tip] + @holds
    .filter(hold => hold.tip == tip)
    .map(hold => Voice { by: hold.by, language: hold.language, audio: "", source: hold.source })

  List
    .filled_by(@people.size, who => who)
    .filter(who => served(voices, @people[who]) is none and @people[who].languages.has(language))
}

// What a volunteer is asked, in order. Each is a tip, and a line that reads
// "source to variety: reach = direct + two-step".
pub fn Model.asked_of(self, asked: Int) -> List<(Int, Text)> {
  var lines = List<((Int, Int, Int), (Int, Text))>()
  for tip, voices in @tips {
    source = served(voices, @people[asked]) else continue
    for language in @people[asked].languages {
      direct = @gained(tip, language)
      if direct.is_empty() { continue }

      var reached = Set.of(direct)
      for relay in direct {
        if relay == asked or not @people[relay].volunteers { continue }
        for onward in @people[relay].languages { reached.extend(@gained(tip, onward)) }
      }

      line = "{source} to {language}: {reached.size} = {direct.size} + {reached.size - direct.size}"
      lines.push(((-reached.size, -direct.size, chain(voices, source).size), (tip, line)))
    }
  }

  lines.sorted_by(line => line.0).map(line => line.1)
}

// Their place goes to a new member, who has listed nothing and recorded nothing.
pub fn Model.leave(edit self, who: Int) {
  @people[who] = Person {}
  for edit voices in @tips {
    for edit voice in voices {
      if voice.by == who { voice = Voice { ..voice, by: none, is_withdrawn: true } }
    }
  }
}

fn Model.add(edit self, tip: Int, voice: Voice) {
  @holds.retain(hold => hold.tip != tip or hold.language != voice.language)
  @tips[tip].push(voice)
}

// These return the status that the service should give. The upload's `source` is ignored.
pub fn Model.retell(edit self, tip: Int, source: Int, voice: Voice) -> Int {
  edit voices = @tips[tip]
  if is_gone(voices) { return 404 }
  if is_outdated(voices, source) or voices[source].is_withdrawn { return 409 }
  ticket = @take_ticket()
  @add(tip, Voice { ..voice, source, ticket })
  201
}

pub fn Model.correct(edit self, tip: Int, number: Int, voice: Voice) -> Int {
  edit voices = @tips[tip]
  if is_gone(voices) { return 404 }
  if voices[number].by != voice.by { return 403 }
  if is_outdated(voices, number) and number != latest_original(voices) { return 409 }
  voices[number].is_corrected = true
  replaced = copy voices[number]
  takes_its_place = replaced.language == voice.language and not replaced.is_withdrawn
  ticket = if takes_its_place { replaced.ticket } else { @take_ticket() }
  @add(tip, Voice { ..voice, source: replaced.source, ticket })
  201
}

pub fn Model.retract(edit self, tip: Int, number: Int, by: Int) -> Int {
  edit voices = @tips[tip]
  if is_gone(voices) { return 404 }
  if voices[number].by != by { return 403 }
  voices[number].is_retracted = true
  200
}

pub fn Model.withdraw(edit self, tip: Int, number: Int, by: Int) -> Int {
  edit voices = @tips[tip]
  if is_gone(voices) { return 404 }
  if voices[number].by != by { return 403 }
  voices[number].is_withdrawn = true
  204
}

// Returns the status that the service should give, and the code of a refusal.
pub fn Model.relabel(
  edit self,
  tip: Int,
  number: Int,
  by: Int,
  language: Text?,
  title: Text?,
) -> Text {
  edit voices = @tips[tip]
  if is_gone(voices) { return "404 not_found" }
  if voices[number].by != by { return "403 not_yours" }
  if is_outdated(voices, number) { return "409 outdated" }
  if voices[number].is_withdrawn { return "409 withdrawn" }
  if title is some(given) { voices[number].title = given }
  if language is some(given) and given != voices[number].language {
    voices[number].language = given
    ticket = @take_ticket()
    @tips[tip][number].ticket = ticket
    @holds.retain(hold => hold.tip != tip or (hold.source != number and hold.language != given))
  }

  "200"
}

// Call this after each change. No history is long enough to fill a tip.
pub fn Model.end_holds(edit self) {
  @holds = @holds.filter(hold => {
    (voices, holder) = (@tips[hold.tip], @people[hold.by])
    not is_outdated(voices, hold.source)
      and not voices[hold.source].is_withdrawn
      and holder.volunteers
      and holder.languages.has(hold.language)
      and holder.languages.has(voices[hold.source].language)
  })
}

// Returns the status that the service should give, and the code of a refusal.
pub fn Model.reserve(edit self, new: Hold) -> Text {
  voices = @tips[new.tip]
  if not @people[new.by].volunteers { return "403 not_volunteer" }
  if is_gone(voices) { return "404 not_found" }
  if is_outdated(voices, new.source) { return "409 outdated" }
  if voices[new.source].is_withdrawn { return "409 withdrawn" }
  for hold in @holds {
    if hold.tip == new.tip and hold.language == new.language {
      return if hold.by == new.by { "200" } else { "409 reserved" }
    }
  }

  task = "{new.source} to {new.language}:"
  if not @asked_of(new.by).any(((tip, line)) => tip == new.tip and line.starts_with(task)) {
    return "409 not_suggested"
  }

  if @holds.count(hold => hold.by == new.by) == 10 { return "409 too_many_reservations" }
  @holds.push(new)
  "201"
}

pub fn Model.give_up(edit self, by: Int, tip: Int, language: Str) {
  @holds.retain(hold => hold.by != by or hold.tip != tip or hold.language != language)
}

pub fn Model.wait_an_hour(edit self) { @holds.retain(hold => not hold.is_brief) }

// What a member holds, soonest to lapse first.
pub fn Model.held_by(self, who: Int) -> List<Hold> {
  @holds.filter(hold => hold.by == who).sorted_by(hold => not hold.is_brief)
}
