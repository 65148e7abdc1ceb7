// What becomes of a notice when the relay says no.
import server/scenarios { becomes_true, checkpoint, consistently, wait }
import ./relay { FakeRelay, Objection, Relay }
import ./scenes { book, column, log_in, skip_to, with_own_relay }

with scenarios, Relay = FakeRelay.new()

const provisional: Str = "Possession 1: provisional notice, version 1"
const confirmed: Str = "Possession 1: confirmed notice, version 1"

fn statuses() -> List<Text> { column("select status from notice order by id") }

// The provisional notice is due at once, the confirmed one on 6 February and the final one on 6
// March. Returns once the relay has objected.
fn book_against(objection: Objection) {
  skip_to("2027-01-07T09:00:00Z")
  Relay.object(objection)
  _ = book(log_in("admin"), "2027-03-24")
  expect becomes_true(5s, () => Relay.objections() > 0)
}

test "a notice that's put off for an hour is never refused, and then goes by itself" {
  with_own_relay(() => {
    since = checkpoint()
    book_against(Objection { step: :text, reply: "451 4.3.0 Try again later" })
    wait(1h)
    expect Relay.objections() > 1 and relay.headings().is_empty()

    Relay.put_right()
    expect becomes_true(15m, () => statuses() == ["sent"])
    expect relay.headings() == [provisional] and not since.was_logged("refused")
  })
}

test "notices wait for a month while the relay turns away the login or the connection" {
  (step, reply) =
    each((relay.Step.login, "535 5.7.8 Bad credentials"), (relay.Step.greeting, "554 No service"))
  with_own_relay(() => {
    since = checkpoint()
    book_against(Objection { step, reply })
    skip_to("2027-02-07T00:00:00Z")
    wait(5s)
    expect consistently(2m, () => statuses() == ["queued", "queued"])

    // README.md tells an operator to look for these.
    expect log_in("admin").get("/notices?status=queued").int_at("items.size") == 2
    expect since.was_logged("in notices failed, so it will be retried")
    expect since.was_logged("({reply.first_bytes(3)}")
    expect since.was_logged("notices: the oldest pending item has waited")

    Relay.put_right()
    expect becomes_true(15m, () => statuses() == ["sent", "sent"])
    expect relay.headings() == [provisional, confirmed]
  })
}
