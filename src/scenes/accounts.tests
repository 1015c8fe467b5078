// Signing in, and listing your languages.
import server/scenarios { anonymous, kill, start }
import ../main { with_server }
import ./client { list_languages, member, sign_up }

test "a member's languages are their own, and survive a crash" with scenarios {
  with_server(() => {
    ana = member("ana", ["quz", "es-pe"], volunteer: true)
    beto = sign_up("beto")
    kill()
    start([])
    expect ana.get("/me/languages").body == `{"understands":["quz","es-pe"],"volunteer":true}`
    expect beto.get("/me/languages").body == `{"understands":[],"volunteer":false}`
    expect anonymous().get("/me/languages").status() == 401
  })
}

test "a list of languages has at most 20 well-formed tags" with scenarios {
  with_server(() => {
    ana = sign_up("ana")
    expect list_languages(ana, ["Quechua"]).status() == 400
    expect list_languages(ana, List.filled_by(21, i => "q{i}")).status() == 400
    expect list_languages(ana, List.filled_by(20, i => "q{i}")).status() == 200
  })
}
