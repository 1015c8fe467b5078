// How audio is sent: saved copies, resumed downloads and seeking.
import server/scenarios { Reply, TestClient }
import ../main { with_server }
import ./client { correct, member, refusal_in, retell, retract, share, sign_up }
import ./village { Village, with_retold_tip }

// Asks whether the copy that came in `saved` may still be played, as a browser's cache does.
fn revalidate(client: TestClient, path: Str, saved: Reply) -> Reply {
  client.with_header("if-none-match", saved.header("etag")).get(path)
}

// Asks for the rest of a download that broke off after nine bytes.
fn resume(client: TestClient, path: Str, begun: Reply) -> Reply {
  client.with_header("range", "bytes=9-").with_header("if-range", begun.header("etag")).get(path)
}

fn seek(client: TestClient, path: Str, range: Str) -> Reply {
  client.with_header("range", "bytes={range}").get(path)
}

fn cache_rules(reply: Reply) -> List<Text> {
  reply.header_text.lines().filter_map(line => "{try line.strip_prefix("cache-control: ")}")
}

// The two recordings have the same size, and are made within a second of each other, so neither a
// size nor a date could tell them apart.
test "a saved copy or a resumed download gives way to the correction" with scenarios {
  with_server(() => {
    (ana, beto) = (sign_up("ana"), member("beto", ["quz"]))
    path = share(ana, "quz", "plant in March")
    audio = "{path}/closest/audio"
    saved = beto.get(audio)
    expect revalidate(beto, audio, saved).status() == 304
    rest = resume(beto, audio, saved)
    expect rest.status() == 206 and rest.body == "March"

    expect correct(ana, path, 0, "quz", "do it in April").status() == 201
    replies = [
      revalidate(beto, audio, saved),
      resume(beto, audio, saved),

      // These don't say which recording the client has, so they mustn't be taken to mean this one.
      beto.with_header("range", "bytes=9-").get(audio),
      beto
        .with_header("range", "bytes=9-")
        .with_header("if-range", saved.header("date"))
        .get(audio),
      beto.with_header("if-modified-since", saved.header("date")).get(audio),
    ]

    for reply in replies {
      expect reply.status() == 200 and reply.body == "do it in April"
      expect revalidate(beto, audio, reply).status() == 304
      expect resume(beto, audio, reply).body == "April"
    }
  })
}

type Ending = corrected | retracted | withdrawn

test "a saved copy or a resumed download is refused once it's outdated or withdrawn"
    with scenarios {
  ending = each(Ending.all)
  with_server(() => {
    (ana, beto, celia) = (sign_up("ana"), sign_up("beto"), member("celia", ["es"]))
    path = share(ana, "quz", "words")
    link = retell(beto, path, 0, "es", "plant in March").text_at("audio")
    copies = [(link, celia.get(link), 410), ("{path}/closest/audio", celia.get(link), 404)]
    for (audio, saved, _) in copies {
      expect revalidate(celia, audio, saved).status() == 304
      expect resume(celia, audio, saved).status() == 206
    }

    match ending {
      :corrected => expect correct(ana, path, 0, "quz").status() == 201
      :retracted => expect retract(ana, path, 0).status() == 200
      :withdrawn => expect beto.delete("{path}/recordings/1").status() == 204
    }

    for (audio, saved, status) in copies {
      expect revalidate(celia, audio, saved).status() == status
      expect resume(celia, audio, saved).status() == status
    }
  })
}

test "no cache may reuse a reply without asking, since a correction may have come" with scenarios {
  with_server(() => {
    ana = member("ana", ["quz"], volunteer: true)
    path = share(ana, "quz", "plant in March")
    for audio in ["{path}/closest/audio", "{path}/recordings/0/audio"] {
      saved = ana.get(audio)
      for reply in [saved, revalidate(ana, audio, saved), resume(ana, audio, saved)] {
        expect cache_rules(reply) == ["private", "no-cache"]
      }
    }

    for listing in ["/tips", path, "{path}/closest", "/suggestions", "/me/reservations"] {
      expect cache_rules(ana.get(listing)) == ["no-store"]
    }
  })
}

// A reply's headers, apart from those that depend on its time or its range.
fn lasting_headers(reply: Reply) -> List<Text> {
  varying = ["HTTP/", "date:", "content-length:", "content-range:"]
  lines = reply.header_text.lines().filter(line => not varying.any(name => line.starts_with(name)))
  lines.map(line => "{line}").sorted()
}

test "a player can seek in a recording's own link, but not in the closest one's" with scenarios {
  with_server(() => {
    Village { ana, path, .. } = with_retold_tip()
    link = "{path}/recordings/0/audio"
    middle = seek(ana, link, "2-4")
    expect middle.status() == 206 and middle.body == "234"
    expect middle.header("content-range") == "bytes 2-4/10"
    end = seek(ana, link, "-2")
    expect end.status() == 206 and end.body == "89"
    expect seek(ana, link, "10-").status() == 416

    saved = ana.get(link)
    expect saved.status() == 200 and saved.body == "0123456789"
    expect lasting_headers(saved) == lasting_headers(ana.get("{path}/closest/audio"))
    expect revalidate(ana, link, saved).status() == 304

    whole = seek(ana, "{path}/closest/audio", "2-4")
    expect whole.status() == 200 and whole.body == "0123456789"
  })
}

// No cache keeps the reply, it can't run as a page, and its other headers are those of `whole`.
fn expect_safe_download(reply: Reply, whole: Reply) {
  expect cache_rules(reply) == ["private, no-store"]
  expect reply.header("content-security-policy") == "sandbox; default-src 'none'"
  expect reply.header("content-disposition").starts_with("attachment;")
  for name in [
    "content-type", "etag", "accept-ranges", "x-content-type-options", "referrer-policy",
  ] {
    expect reply.header(name) == whole.header(name)
  }
}

// The closest recording's reply is the library's own, so it shows which headers protect a listener.
// A browser might run audio/xml, so the library sends that as plain text.
test "every range of a link is that part of that recording, with headers that protect the listener"
    with scenarios {
  media_type = each("audio/ogg", "audio/xml")
  with_server(() => {
    ana = member("ana", ["quz"])
    shared = ana.with_header("content-type", media_type)
      .call_with_bytes("POST", "/tips?variety=quz", "abcde")
    path = "/tips/{shared.text_at("tip")}"
    whole = ana.get("{path}/closest/audio")
    expect whole.header("content-security-policy").starts_with("sandbox")
    expect correct(ana, path, 0, "quz", "vwxyz").status() == 201

    link = "{path}/recordings/0/audio?even_if_outdated=true"
    resuming = ana.with_header("if-range", whole.header("etag"))
    for first in 0..7 {
      var ranges: List<(Text, Int)> = [("{first}-", 5)]
      for last in first..7 { ranges.push(("{first}-{last}", min(last + 1, 5))) }
      if first < 5 { ranges.push(("-{5 - first}", 5)) }
      for (range, upto) in ranges {
        (sought, resumed) = (seek(ana, link, range), seek(resuming, link, range))
        if first >= 5 {
          for part in [sought, resumed] {
            expect part.status() == 416 and part.header("content-range") == "bytes */5"
          }

          continue
        }

        for part in [sought, resumed] {
          expect part.status() == 206 and part.body == "abcde"[first..upto]
          expect part.header("content-range") == "bytes {first}-{upto - 1}/5"
        }

        expect_safe_download(sought, whole)
        expect lasting_headers(resumed) == lasting_headers(whole)
      }
    }

    // Several ranges, or a range of some other recording, get all of this one.
    of_other = ana.with_header("if-range", ana.get("{path}/closest/audio").header("etag"))
    for reply in [ana.get(link), seek(resuming, link, "0-1,3-4"), seek(of_other, link, "2-4")] {
      expect reply.status() == 200 and reply.body == "abcde"
      expect lasting_headers(reply) == lasting_headers(whole)
    }

    several = seek(ana, link, "0-1,3-4")
    expect several.status() == 200 and several.body == "abcde"
    expect_safe_download(several, whole)
  })
}

test "seeking is refused once a recording is outdated or withdrawn" with scenarios {
  with_server(() => {
    Village { ana, path, .. } = with_retold_tip()
    link = "{path}/recordings/0/audio"
    expect correct(ana, path, 0, "quz").status() == 201
    expect refusal_in(seek(ana, link, "2-4")) == "410 outdated"
    anyway = seek(ana, "{link}?even_if_outdated=true", "2-4")
    expect anyway.status() == 206 and anyway.body == "234"

    expect ana.delete("{path}/recordings/0").status() == 204
    expect refusal_in(seek(ana, "{link}?even_if_outdated=true", "2-4")) == "410 withdrawn"
  })
}
