import server/scenarios {
  becomes_true, checkpoint, consistently, kill, listen_at, send_sigterm, set_peer, start, wait,
  write,
}
import ./scenes { Draft, book, execute, log_in, mailed, night_of, skip_to, statuses, with_server }

with scenarios

// Its provisional notice is overdue when a scene begins, and its confirmed one isn't.
const soon: Draft = night_of("2027-05-19")

test "a notice is mailed on its due day, as it was issued" {
  with_server(() => {
    since = checkpoint()
    _ = book(log_in("admin"), night_of("2027-06-16"))
    skip_to("2027-03-19T23:59:55Z")
    expect consistently(4s, () => mailed(since).is_empty())
    expect becomes_true(5s, () => statuses() == ["sent"])
    expect mailed(since) == ["Possession 1: provisional notice, version 1 (Up Main)"]
    expect since.outgoing_calls("MAIL")[0].body.lines()
      == log_in("admin").get("/notices/1").text_at("body").lines()
  })
}

// A notice may be resent by a later release than the one that first mailed it, so its id is fixed.
test "a notice is plain text, and its Message-ID depends only on its key and the sender" {
  with_server(() => {
    since = checkpoint()
    execute("alter table notice alter mail_key set default '0b5f0c1e-7d53-4a0e-9a55-3c1d2e4f6a78'")
    set_peer("smtp", :down)
    _ = book(log_in("admin"), soon)
    wait(5s)

    set_peer("smtp", :ok)
    expect becomes_true(15m, () => statuses() == ["sent"])
    [mail] = since.outgoing_calls("MAIL") else panic("expected one mail")
    expect mail.header("message-id") == "<75b8eb4aa4c428ca3d02ce11e256ab0d@example.com>"
    expect mail.header("content-type").starts_with("text/plain")
  })
}

test "with SMTP=log, a notice is printed" {
  with_server(() => {
    kill()
    start(["SMTP=log"])
    since = checkpoint()
    _ = book(log_in("admin"), soon)
    expect becomes_true(5s, () => statuses() == ["sent"])
    expect since.was_logged("version 1 (Up Main)") and since.was_logged("12m 40ch to 14m 05ch")
  })
}

test "notices wait for the relay, even for weeks, and then go once each and in order" {
  with_server(() => {
    since = checkpoint()
    set_peer("smtp", :down)
    _ = book(log_in("admin"), soon)
    wait(5s)
    skip_to("2027-05-02T00:00:00Z")
    wait(30s)
    expect statuses() == ["queued", "queued", "queued"]

    set_peer("smtp", :ok)
    expect becomes_true(15m, () => statuses() == ["sent", "sent", "sent"])
    expect mailed(since) == ["provisional", "confirmed", "final"].map(stage => {
      "Possession 1: {stage} notice, version 1 (Up Main)"
    })
  })
}

test "a notice that the relay puts off is tried again" {
  with_server(() => {
    set_peer("smtp", :status(451))
    _ = book(log_in("admin"), soon)
    wait(5s)
    expect statuses() == ["queued"]

    since = checkpoint()
    set_peer("smtp", :ok)
    expect becomes_true(15m, () => statuses() == ["sent"])
    expect mailed(since).size == 1
  })
}

test "a notice isn't sent again if the server dies before the relay answers" {
  with_server(() => {
    since = checkpoint()
    set_peer("smtp", :slow(5s))
    _ = book(log_in("admin"), soon)
    expect becomes_true(1m, () => statuses() == ["sending"])
    wait(1s)
    kill()
    start([])
    expect becomes_true(1m, () => statuses() == ["unconfirmed"])
    expect mailed(since).size == 1 and since.was_logged("needs a planner")
  })
}

test "a server that's told to stop waits for the relay's answer" {
  with_server(() => {
    since = checkpoint()
    set_peer("smtp", :slow(15s))
    _ = book(log_in("admin"), soon)
    expect becomes_true(1m, () => statuses() == ["sending"])
    wait(1s)
    send_sigterm()
    expect statuses() == ["sent"] and mailed(since).size == 1
  })
}

test "a relay that never greets is given up on after 20 seconds, and the notice waits" {
  with_server(() => {
    kill()
    listen_at("silent", 2525)
    start(["SMTP=127.0.0.1:2525"])
    _ = book(log_in("admin"), soon)
    expect not write("silent", "", 15s)[0].is_closed()
    expect write("silent", "", 10s)[0].is_closed() and statuses() == ["queued"]
  })
}

test "whatever fails, a notice is issued once, never mailed twice, and never lost unnoticed" {
  set_time_limit(10m)
  with_server(() => {
    since = checkpoint()
    _ = book(log_in("admin"), night_of("2027-06-16"))
    skip_to("2027-03-19T23:59:59Z")
    simulate(() => wait(3s))

    expect becomes_true(30m, () => statuses() == ["sent"] or statuses() == ["unconfirmed"])
    wait(30s)
    if statuses() == ["sent"] {
      expect mailed(since).size == 1
    } else {
      expect mailed(since).size <= 1 and statuses() == ["unconfirmed"]
    }

    // A job that Postgres refuses is retried, which could hide a rule that's too strict.
    expect not since.was_logged("broke the rule")
  })
}

test "the server starts, and sends its notice, even if it loses the database as it starts" {
  with_server(() => {
    since = checkpoint()
    _ = book(log_in("admin"), night_of("2027-06-16"))
    skip_to("2027-03-19T23:59:59Z")

    // A power failure, and then every connection is reset, twice.
    simulate(
      replay: "random_fault(step, 1), random_fault(step, 3), random_fault(step, 13), random_fault(step, 16), random_fault(step, 18), order(4067825824), dice(748521)",
      () => wait(3s),
    )

    expect becomes_true(30m, () => statuses() == ["sent"])
    expect mailed(since).size == 1
  })
}

// Plays the relay on one connection, until it has a whole mail, and answers that with `last_reply`.
fn take_mail(connection: Str, last_reply: Str) {
  var heard = write(connection, "220 relay\r\n", 15m)[0].body
  for reply in ["250 hello", "250 sender", "250 recipient", "354 go on"] {
    heard = write(connection, "{reply}\r\n", 5s)[0].body
  }

  expect heard.ends_with("\r\n.\r\n") and statuses() == ["sending"]
  _ = write(connection, "{last_reply}\r\n", 1s)
}

test "a notice that the relay puts off after reading all of it is tried again" {
  with_server(() => {
    kill()
    listen_at("first", 2525)
    start(["SMTP=127.0.0.1:2525"])
    _ = book(log_in("admin"), soon)
    take_mail("first", "451 try later")
    expect becomes_true(5s, () => statuses() == ["queued"])

    listen_at("second", 2525)
    take_mail("second", "250 taken")
    expect becomes_true(5s, () => statuses() == ["sent"])
  })
}

test "a mail isn't completed unless its notice has been marked" {
  with_server(() => {
    kill()
    listen_at("first", 2525)
    start(["SMTP=127.0.0.1:2525"])
    _ = book(log_in("admin"), soon)
    for reply in ["220 relay", "250 hello", "250 sender", "250 recipient"] {
      _ = write("first", "{reply}\r\n", 5s)
    }

    set_peer("sql", :down)
    heard = write("first", "354 go on\r\n", 2m)[0]
    expect heard.is_closed() and not heard.body.contains("\r\n.\r\n")

    set_peer("sql", :ok)
    listen_at("second", 2525)
    take_mail("second", "250 taken")
    expect becomes_true(5s, () => statuses() == ["sent"])
  })
}

test "a try that another has overtaken doesn't complete its mail, or lift the other's mark" {
  with_server(() => {
    kill()
    listen_at("first", 2525)
    start(["SMTP=127.0.0.1:2525"])
    _ = book(log_in("admin"), soon)
    for reply in ["220 relay", "250 hello", "250 sender", "250 recipient"] {
      _ = write("first", "{reply}\r\n", 5s)
    }

    execute("update notice set status = 'sending', attempt = 'another'")
    heard = write("first", "354 go on\r\n", 2m)[0]
    expect heard.is_closed() and not heard.body.contains("\r\n.\r\n")
    expect becomes_true(15m, () => statuses() == ["unconfirmed"])
  })
}
