// Signing in, and listing your languages.
import server/scenarios { anonymous, kill, start }
import ../main { with_server }
import ./client { asked_of, list_languages, log_in, member, refusal_in, share, sign_up }

test "a member's languages are their own, and survive a crash" with scenarios {
  with_server(() => {
    ana = member("ana", ["quz", "es-pe"], volunteer: true)
    beto = sign_up("beto")
    kill()
    start([])
    expect ana.get("/me/languages").body == `{"understands":["quz","es-pe"],"volunteer":true}`
    expect beto.get("/me/languages").body == `{"understands":[],"volunteer":false}`
    expect anonymous().get("/me/languages").status() == 401
  })
}

test "a list of languages has at most 20 well-formed tags" with scenarios {
  with_server(() => {
    ana = sign_up("ana")
    expect list_languages(ana, ["Quechua"]).status() == 400
    expect list_languages(ana, List.filled_by(21, i => "q{i}")).status() == 400
    expect list_languages(ana, List.filled_by(20, i => "q{i}")).status() == 200
  })
}

test "a list that leaves out `volunteer` stops volunteering, and one may repeat a variety"
    with scenarios {
  with_server(() => {
    (ana, _) = (member("ana", ["quz"]), member("celia", ["es"]))
    beto = member("beto", ["quz", "es"], volunteer: true)
    _ = member("flor", ["quz", "es"], volunteer: true)
    _ = share(ana, "quz", "0123456789")
    expect beto.put("/me/languages", `{"understands": ["quz", "es"]}`).json_at("volunteer")
      == "false"
    expect refusal_in(beto.get("/suggestions")) == "403 not_volunteer"

    expect list_languages(beto, ["quz", "es", "es"], volunteer: true).status() == 200
    expect beto.get("/me/languages").body == `{"understands":["quz","es","es"],"volunteer":true}`
    expect asked_of(beto) == ["0 to es: 1 = 1 + 0"]
  })
}

test "logging out ends only that session" with scenarios {
  with_server(() => {
    (first, second) = (member("ana", ["quz"]), log_in("ana"))
    expect first.post("/logout", "").status() == 204
    expect first.get("/me/languages").status() == 401
    expect second.get("/me/languages").status() == 200
  })
}

test "a stranger can check the server's health, but can't log in as a member or take their name"
    with scenarios {
  with_server(() => {
    _ = member("ana", ["quz"])
    expect anonymous().get("/healthz").status() == 200
    expect anonymous().post("/login", "name=ana&password=wrong+password", :form).status() == 401
    expect anonymous().post("/join", "name=ana&password=other+password", :form).status() == 409
  })
}
