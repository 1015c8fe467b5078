// Random histories of every kind of step, each taken in both the service and the plain model.
import json
import random
import server/scenarios { TestClient, wait }
import ../main { with_server }
import ../model { Hold, Model, Person, Voice }
import ./client {
  correct, give_up, held_by, list_languages, outcome_in, relabel, reserve, retell, retract, share,
  sign_up, suggested_to,
}

const few_varieties: List<Text> = ["quz", "quy", "ayr", "es"]

fn choose_languages(client: TestClient, edit rng: random.Rng) -> Person {
  var languages = copy few_varieties
  rng.shuffle(edit languages)
  languages.truncate([0, 1, 1, 2, 2, 2, 3][rng.below(7)])
  volunteers = rng.below(3) > 0
  expect list_languages(client, languages, volunteers).status() == 200
  Person { languages, volunteers }
}

// Has one member do something, in both the service and the model. `paths` has each tip's path.
fn take_step(
  edit clients: List<TestClient>,
  edit paths: List<Text>,
  edit plain: Model,
  edit rng: random.Rng,
  audio: Str,
) {
  by = rng.below(clients.size)
  language = few_varieties[rng.below(few_varieties.size)]
  voice = Voice { by, language, audio, source: none }
  kind = rng.below(17)
  if paths.is_empty() or kind <= 1 {
    paths.push(share(clients[by], language, audio))
    plain.tips.push([voice])
    return
  }

  tip = rng.below(paths.size)
  number = rng.below(plain.tips[tip].size)

  // Most corrections, retractions and withdrawals come from the member who may make them.
  maker = if rng.below(4) == 0 { by } else { plain.tips[tip][number].by else by }
  match kind {
    2..=7 => expect Int(retell(clients[by], paths[tip], number, language, audio).status())
      == plain.retell(tip, number, voice)
    8..=9 => {
      reply = correct(clients[maker], paths[tip], number, language, audio)
      expect Int(reply.status()) == plain.correct(tip, number, Voice { ..voice, by: maker })
    }
    10 => {
      reply = clients[maker].delete("{paths[tip]}/recordings/{number}")
      expect Int(reply.status()) == plain.withdraw(tip, number, maker)
    }
    11 => {
      // Someone else then takes the name, and mustn't inherit the leaver's list or recordings.
      password = json.object().put("password", "member{by} password").finish()
      expect clients[by].call("DELETE", "/me", password).status() == 204
      wait(5s)
      clients[by] = sign_up("member{by}")
      plain.leave(by)
    }
    12..=13 => expect retract(clients[maker], paths[tip], number).status()
      == plain.retract(tip, number, maker)
    else => plain.people[by] = choose_languages(clients[by], edit rng)
  }
}

// Has a member try to reserve something or give it up, or else lets an hour pass.
fn take_reserving_step(
  clients: [TestClient],
  paths: [Text],
  edit plain: Model,
  edit rng: random.Rng,
) {
  (by, tip) = (rng.below(clients.size), rng.below(paths.size))
  var hold = Hold {
    by,
    tip,
    source: rng.below(plain.tips[tip].size),
    language: few_varieties[rng.below(few_varieties.size)],
    is_brief: rng.below(2) == 0,
  }

  // Most tries are for work that's suggested, or that someone holds.
  kind = rng.below(16)
  if kind < 8 and rng.choice(plain.asked_of(by)) is some((asked, line)) {
    [source, _, language, ..] =
      line.replace(":", "").words().map(word => Text(word)) else panic("it isn't a suggestion")
    hold = Hold {
      ..hold,
      tip: asked,
      source: source.to_int() else panic("it isn't a number"),
      language,
    }
  } else if kind >= 12 and rng.choice(plain.holds) is some(taken) {
    hold = Hold { ..taken, by: if rng.below(3) == 0 { taken.by } else { by } }
  }

  (client, path) = (clients[hold.by], paths[hold.tip])
  match kind {
    11 => {
      wait(1h)
      plain.wait_an_hour()
    }
    15 => {
      expect give_up(client, path, hold.language).status() == 204
      plain.give_up(hold.by, hold.tip, hold.language)
    }
    else => {
      wait(1ms)  // so that no two lapse together
      reply = reserve(
        client,
        path,
        hold.source,
        hold.language,
        if hold.is_brief { 3_600 } else { 604_800 },
      )
      expect outcome_in(reply) == plain.reserve(hold)
    }
  }
}

// Has a member try to relabel one recording, twice in a row, as if the first label were wrong too.
fn take_relabelling_step(
  clients: [TestClient],
  paths: [Text],
  edit plain: Model,
  edit rng: random.Rng,
) {
  // Most tries are on a tip that's reserved, by the member who may make them.
  var tip = rng.below(paths.size), by = rng.below(clients.size)
  if rng.below(4) > 0 and rng.choice(plain.holds) is some(hold) { tip = hold.tip }
  number = rng.below(plain.tips[tip].size)
  if rng.below(4) > 0 { by = plain.tips[tip][number].by else by }

  for _ in 0..2 {
    language = few_varieties.get(rng.below(few_varieties.size + 1))
    title: Text? = rng.choice([none, some(""), some("Papa")]) else none
    label = json.object().put("variety", language).put("title", title).finish()
    expect outcome_in(relabel(clients[by], paths[tip], number, label))
      == plain.relabel(tip, number, by, language, title)
    plain.end_holds()
  }
}

fn expect_same_work(client: TestClient, who: Int, paths: [Text], plain: Model) {
  expect held_by(client)
    == plain.held_by(who).map(hold => (paths[hold.tip], "{hold.source} to {hold.language}"))
  if not plain.people[who].volunteers {
    expect client.get("/suggestions").status() == 403
    return
  }

  expected = plain.asked_of(who).map(((tip, line)) => (paths[tip], line))
  for limit in [2, 200] {
    expect suggested_to(client, limit) == expected.first_items(limit)
  }
}

fn expect_same_tip(client: TestClient, person: Person, path: Str, voices: [Voice]) {
  (reply, played) = (client.get("{path}/closest"), client.get("{path}/closest/audio"))
  match model.served(voices, person) {
    none => expect reply.status() == 404 and played.status() == 404
    some(number) => expect reply.int_at("number") == number and played.body == voices[number].audio
  }

  shown = client.get(path)
  if model.is_gone(voices) {
    expect shown.status() == 404
    return
  }

  expect shown.int_at("recordings.size") == voices.size
  for number, voice in voices {
    at = "recordings.{number}"
    expect shown.text_at("{at}.variety") == voice.language
    if not voice.is_withdrawn { expect shown.text_at("{at}.title") == voice.title }
    expect shown.json_at("{at}.source") == json.encode(voice.source)
    expect shown.json_at("{at}.outdated") == json.encode(model.is_outdated(voices, number))
    expect (shown.json_at("{at}.audio") == "null") == voice.is_withdrawn
  }
}

fn expect_same_listing(client: TestClient, person: Person, paths: [Text], plain: Model) {
  listing = client.get("/tips")
  listed = List.filled_by(listing.int_at("tips.size"), i => {
    is_served = listing.json_at("tips.{i}.closest") != "null"
    number = if is_served { some(listing.int_at("tips.{i}.closest.number")) } else { none }
    ("/tips/{listing.text_at("tips.{i}.id")}", listing.int_at("tips.{i}.original.number"), number)
  })

  var expected = List<(Text, Int, Int?)>()
  for tip, voices in reverse plain.tips {
    if model.is_gone(voices) { continue }
    expected.push((paths[tip], model.latest_original(voices), model.served(voices, person)))
  }

  expect listed == expected
}

test "the service agrees with a plain model" with scenarios {
  set_time_limit(120s)
  seed = each(0..20)
  var rng = random.new(seed), reserving_rng = random.new(seed + 1_000)
  var relabelling_rng = random.new(seed + 2_000)
  with_server(() => {
    var clients = List.filled_by(6, who => sign_up("member{who}"))
    var plain = Model { people: clients.map(client => choose_languages(client, edit rng)) }
    var paths = List<Text>()
    for step in 0..70 {
      take_step(edit clients, edit paths, edit plain, edit rng, "words of step {step}")
      plain.end_holds()
      take_reserving_step(clients, paths, edit plain, edit reserving_rng)
      if step % 3 == 2 {
        take_relabelling_step(clients, paths, edit plain, edit relabelling_rng)
      }

      who = step % clients.size
      expect_same_work(clients[who], who, paths, plain)
      expect_same_listing(clients[who], plain.people[who], paths, plain)
      for tip, voices in plain.tips {
        expect_same_tip(clients[who], plain.people[who], paths[tip], voices)
      }
    }
  })
}
