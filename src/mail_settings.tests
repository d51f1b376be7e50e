import server/scenarios { checkpoint, start, wait }
import ./main { play }

test "a server that can't send mail says so once as it starts, and names the setting"
    with scenarios {
  play(() => {
    (setting, since) = (each("SMTP", "MAIL_FROM", "SITE_URL"), checkpoint())
    start(["{setting}="])
    wait(1m)
    warnings = since.log_lines().filter(line => line.contains("since mail can't be sent"))
    expect warnings.size == 1 and warnings[0].contains(setting)
  })
}
