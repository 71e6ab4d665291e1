// How the server starts. The scenes for each of its rules are in src/scenes/.
import server/db { Schema }
import server/scenarios { anonymous, run_command }
import server/test_db

with scenarios

test "the server doesn't start without a real time zone and a long admin token, and says which" {
  (settings, at_fault): (Str, Str) = each(
    ("ADMIN_TOKEN=0123456789abcdef", "TIME_ZONE"),
    ("ADMIN_TOKEN=0123456789abcdef TIME_ZONE=Mars/Olympus", "TIME_ZONE"),
    ("TIME_ZONE=UTC", "ADMIN_TOKEN"),
    ("TIME_ZONE=UTC ADMIN_TOKEN=0123456789abcde", "ADMIN_TOKEN"),
  )
  test_db.run(main, database.Migrations.steps, autostart: false, () => {
    ended = run_command(settings)
    expect ended.exit_code == 2 and ended.stderr.contains(at_fault)
  })
}

test "it starts with an admin token of 16 bytes, and its health check needs no token" {
  test_db.run(
    main,
    database.Migrations.steps,
    settings: ["TIME_ZONE=UTC", "ADMIN_TOKEN=0123456789abcdef"],
    () => {
      expect ["/healthz", "/delays"].map(path => anonymous().get(path).status()) == [200, 401]
    },
  )
}
