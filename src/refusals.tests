// What becomes of a notice when the relay says no.
import server/scenarios { becomes_true, checkpoint, consistently, wait }
import ./relay { FakeRelay, Objection, Relay }
import ./scenes { book, book_against, cancel, log_in, night_of, skip_to, statuses, with_own_relay }

with scenarios, Relay = FakeRelay.new()

const provisional: Str = "Possession 1: provisional notice, version 1"
const confirmed: Str = "Possession 1: confirmed notice, version 1"
const final: Str = "Possession 1: final notice, version 1"
const filtered: Str = "554 5.7.1 Rejected by content filter"
const not_authorized: Str = "550 5.7.1 Not authorized to post to this list"

fn first_is_listed_as_refused() -> Bool {
  planner = log_in("admin")
  becomes_true(5s, () => planner.get("/notices?status=refused").contains(`"id":1,`))
}

test "a notice whose text is turned down is refused after one try, and the later ones go" {
  reply = each(filtered, "550 Message rejected", "554 Transaction failed")
  with_own_relay(() => {
    since = checkpoint()
    _ = book_against(Objection { step: :text, reply, if_text_has: provisional })
    expect first_is_listed_as_refused()
    expect since.was_logged("the relay refused notice 1") and since.was_logged("needs a planner")

    skip_to("2027-02-06T00:00:00Z")
    expect becomes_true(5s, () => statuses() == ["refused", "sent"])
    skip_to("2027-03-06T00:00:00Z")
    expect becomes_true(5s, () => statuses() == ["refused", "sent", "sent"])
    expect Relay.objections() == 1 and relay.headings() == [confirmed, final]

    planner = log_in("admin")
    resent = planner.post("/notices/1/resend", "")
    expect resent.status() == 409 and resent.contains("superseded")
    expect planner.post("/notices/1/dismiss", "").status() == 204
  })
}

test "a notice whose recipient is turned down isn't mailed until a planner resends it" {
  with_own_relay(() => {
    _ = book_against(Objection { step: :recipient, reply: not_authorized })
    expect first_is_listed_as_refused()

    Relay.put_right()
    wait(24h, jumps: 24)
    expect statuses() == ["refused"] and relay.headings().is_empty()

    expect log_in("admin").post("/notices/1/resend", "").status() == 204
    expect becomes_true(5s, () => statuses() == ["sent"])
    expect relay.headings() == [provisional]
  })
}

test "a notice that's resent before the relay is put right is refused again, after one more try" {
  with_own_relay(() => {
    _ = book_against(Objection { step: :recipient, reply: not_authorized })
    expect first_is_listed_as_refused()

    expect log_in("admin").post("/notices/1/resend", "").status() == 204
    expect first_is_listed_as_refused()
    wait(1h, jumps: 10)
    expect statuses() == ["refused"] and Relay.objections() == 2
  })
}

test "a cancellation goes out at once, though the notice before it was turned down" {
  with_own_relay(() => {
    _ = book_against(Objection { step: :text, reply: filtered, if_text_has: provisional })
    expect cancel(log_in("admin"), 1, revision: 1).status() == 200
    expect becomes_true(5s, () => statuses() == ["refused", "sent"])
    expect relay.headings() == ["CANCELED Possession 1: provisional notice, version 2"]
  })
}

test "a notice is refused if the relay turns its recipient down and hangs up on the next command" {
  with_own_relay(() => {
    _ = book_against(Objection {
      step: :recipient,
      reply: not_authorized,
      hangs_up: true,
      pipelines: true,
    })

    expect first_is_listed_as_refused()
  })
}

test "a notice waits if the sender's address is turned away, even in words that suit bad content" {
  with_own_relay(() => {
    _ = book_against(Objection { step: :sender, reply: "553 5.6.7 Sender's address not permitted" })
    expect consistently(5s, () => statuses() == ["queued"])

    Relay.put_right()
    expect becomes_true(15m, () => statuses() == ["sent"])
  })
}

test "a notice that's put off for an hour is never refused, and then goes by itself" {
  with_own_relay(() => {
    since = checkpoint()
    _ = book_against(Objection { step: :text, reply: "451 4.3.0 Try again later" })
    wait(1h)
    expect Relay.objections() > 1 and relay.headings().is_empty()

    Relay.put_right()
    expect becomes_true(15m, () => statuses() == ["sent"])
    expect relay.headings() == [provisional] and not since.was_logged("refused")
  })
}

test "notices wait for a month while the relay turns away the login or the connection" {
  (step, reply) =
    each((relay.Step.login, "535 5.7.8 Bad credentials"), (relay.Step.greeting, "554 No service"))
  with_own_relay(() => {
    since = checkpoint()
    _ = book_against(Objection { step, reply })
    skip_to("2027-02-07T00:00:00Z")
    wait(5s)
    expect consistently(2m, () => statuses() == ["queued", "queued"])

    // README.md tells an operator to look for these.
    expect log_in("admin").get("/notices?status=queued").int_at("items.size") == 2
    expect since.was_logged("in notices failed, so it will be retried")
    expect since.was_logged("({reply.first_bytes(3)}")
    expect since.was_logged("notices: the oldest pending item has waited")

    Relay.put_right()
    expect becomes_true(15m, () => statuses() == ["sent", "sent"])
    expect relay.headings() == [provisional, confirmed]
  })
}

type Code = Int where 400 <= it <= 599
type Class = Int where 4 <= it <= 5
type Subject = Int where 0 <= it <= 7
type Detail = Int where 0 <= it <= 30

table Words | text: Str {
  nothing   | ""
  content   | " Rejected by content filter"
  address   | " User unknown"
  login     | " Authentication required"
  allowance | " Daily sending quota exceeded, try again later"
}

// The extra code, as in 5.7.1, needn't agree with the main one.
data Reply { code: Code, extra_code: (Class, Subject, Detail)?, words: Words, has_two_lines: Bool }

fn Reply.text(self) -> Text {
  extra = if @extra_code is some((class, subject, detail)) {
    " {class}.{subject}.{detail}"
  } else {
    ""
  }

  first_line = if @has_two_lines { "{@code}-{extra.trim()}{@words.text}\r\n" } else { "" }
  "{first_line}{@code}{extra}{@words.text}"
}

// Two notices are due at once, and the relay answers each try in the same way until it's put right.
test "whatever the relay replies, a notice is refused or waits, as the step and the code say" (
  step: relay.Step,
  reply: Reply,
  hangs_up: Bool,
  pipelines: Bool,
) {
  set_time_limit(10m)
  with_own_relay(() => {
    Relay.object(Objection { step, reply: reply.text(), hangs_up, pipelines })
    _ = book(log_in("admin"), night_of("2027-04-07"))
    wait(5s)
    expect Relay.objections() > 0
    Relay.put_right()

    if reply.code >= 500 and step is :recipient | :data | :text {
      expect statuses() == ["refused", "refused"] and Relay.objections() == 2
      wait(1h, jumps: 4)
      expect statuses() == ["refused", "refused"] and relay.headings().is_empty()
    } else {
      expect statuses() == ["queued", "queued"]
      wait(1h, jumps: 4)
      expect becomes_true(5s, () => statuses() == ["sent", "sent"])
      expect relay.headings() == [provisional, confirmed]
    }
  })
}

// Drawn replies would seldom hit a single code that's treated specially, as 530 might be.
test "each code from 500 to 599 refuses a notice on the try that gets it" {
  step = each(relay.Step.recipient, relay.Step.data, relay.Step.text)
  with_own_relay(() => {
    _ = book_against(Objection { step, reply: "500 No" })
    expect first_is_listed_as_refused()

    planner = log_in("admin")
    for code in 501..=599 {
      Relay.object(Objection { step, reply: "{code} No" })
      expect planner.post("/notices/1/resend", "").status() == 204
      expect becomes_true(5s, () => statuses() == ["refused"])
    }

    expect Relay.objections() == 100 and relay.headings().is_empty()
  })
}
