// How the server reads its settings. The other scenes are in scenes/, by subject.
import server/scenarios { count_writes_containing, kill, run_command, start }
import ./scenes/helpers {
  front_end_tokens, is_allowed, maintainer, maintainer_tokens, report, with_server,
}

with scenarios

test "the defaults are a limit of 1,000, listing at 800, and a list of 1,000 places" {
  scenarios.run(main, settings: [front_end_tokens, maintainer_tokens], () => {
    expect report("ann", 799).text_at("tier") == "estimated"
    expect report("ann").text_at("tier") == "listed"
    reply = report("ann", 999)
    expect is_allowed(reply) and reply.int_at("counted") == 1000
    expect reply.int_at("free_limit") == 1000
    expect not is_allowed(report("ann"))
    expect maintainer().get("/crowding").json_at("list") == `{"places":1000,"used":1}`
  })
}

test "a higher limit applies at once" {
  with_server(() => {
    expect not is_allowed(report("ann", 11))
    kill()
    start(["FREE_LIMIT=12"])
    expect is_allowed(report("ann")) and not is_allowed(report("ann"))
  })
}

test "NEAR_LIMIT says when a caller is listed, and applies at once" {
  with_server(() => {
    expect report("ann", 3).text_at("tier") == "estimated"
    start(["NEAR_LIMIT=4"])
    expect report("ann").text_at("tier") == "listed"
    expect report("bo", 3).text_at("tier") == "estimated"

    start(["NEAR_LIMIT=10"])
    expect report("bo", 6).text_at("tier") == "estimated"
    expect report("bo").text_at("tier") == "listed"
    expect report("ann").int_at("counted") == 2
  })
}

test "a bad setting is named, and stops the server before it saves anything" {
  setting = each(
    "FREE_LIMIT=0",
    "FREE_LIMIT=many",
    "NEAR_LIMIT=0",
    "NEAR_LIMIT=1001",
    "WINDOW=999ms",
    "WINDOW=-1h",
    "SKETCH_KB=0",
    "SKETCH_KB=16385",
    "LIST_PLACES=0",
    "LIST_PLACES=10001",
    "RETRY_KEYS=0",
  )
  scenarios.run(main, autostart: false, settings: [front_end_tokens, maintainer_tokens], () => {
    ended = run_command(setting)
    expect ended.exit_code == 2 and ended.stderr.contains(setting.cut('=').0)
    expect count_writes_containing("") == 0
  })
}

test "the server doesn't start if the front end would have a maintainer's token" {
  scenarios.run(main, autostart: false, settings: [maintainer_tokens], () => {
    ended = run_command("FRONT_END_TOKENS=web:maintainer-token-0123456789")
    expect ended.exit_code == 2 and ended.stderr.contains("FRONT_END_TOKENS")
    expect not ended.stderr.contains("maintainer-token-0123456789")
  })
}
