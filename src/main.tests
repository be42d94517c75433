// Runs the real server on a simulated network, disk and clock. The folder scenes/ has a file of
// such tests for each subject, and the steps that they share.
import io
import server/scenarios { mail_relay_address, main_host, run_command }

with scenarios

pub fn with_server(scene: fn()) { with_server_on([], scene) }

pub fn with_server_on(files: [(Str, [u8])], scene: fn()) {
  scenarios.run(
    main,
    settings: [
      "ADMIN_NAME=root",
      "ADMIN_PASSWORD=root password",
      "SMTP={mail_relay_address("smtp")}",
      "MAIL_FROM=scores@league.example",
    ],
    files: files,
    scene,
  )
}

test "with a bad mail setting, the service stops before it makes its data folder" {
  (given, wrong) = each(
    ("SMTP=log", "MAIL_FROM"),
    ("SMTP=log MAIL_FROM=scores", "MAIL_FROM"),
    ("MAIL_FROM=a@league.example", "SMTP"),
    ("MAIL_FROM=a@league.example SMTP=relay.example", "SMTP"),
    ("MAIL_FROM=a@league.example SMTP=log HOSTS=league.example", "SMTP"),
    ("MAIL_FROM=a@league.example SMTP=relay.example:587 SMTP_LOGIN=ann", "SMTP_LOGIN"),
  )

  scenarios.run(main, autostart: false, () => {
    ended = run_command("DATA=new {given}")
    expect ended.exit_code == if wrong == "MAIL_FROM" { 2 } else { 1 }
    expect ended.stderr.contains(wrong)
    expect not main_host().run_function(() => io.exists("new"))
  })
}
