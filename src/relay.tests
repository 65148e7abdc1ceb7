// A mail relay for scenes, which can be given any reply for any step of SMTP. The one that comes
// with scenes only takes a code.
import net
import streams
import tasks

pub const address: Str = "127.0.0.1:2525"

// What a reply answers. `data` is the request to send a mail's text, and `text` is all of that
// text.
pub type Step = greeting | hello | login | sender | recipient | data | text

// A reply that the relay gives every time, in place of its usual one.
pub data Objection {
  step: Step,
  reply: Text,
  if_text_has: Text = "",
  hangs_up: Bool = false,   // It closes the connection straight after the reply.
  pipelines: Bool = false,  // It lets the server send several commands before it answers any.
  delay: Duration = 0s,
}

pub shared port Relay = FakeRelay {
  object,
  put_right,
  objection,
  count_objection,
  objections,
  keep,
  mails,
}

pub type FakeRelay { standing: Objection? = none, made: Int = 0, kept: List<Text> = [] }

pub fn FakeRelay.new() -> FakeRelay { FakeRelay {} }
pub fn FakeRelay.object(edit self, take objection: Objection) { @standing = objection }
pub fn FakeRelay.put_right(edit self) { @standing = none }
pub fn FakeRelay.objection(self) -> Objection? { @standing }
pub fn FakeRelay.count_objection(edit self) { @made += 1 }
pub fn FakeRelay.objections(self) -> Int { @made }
pub fn FakeRelay.keep(edit self, take mail: Text) { @kept.push(mail) }
pub fn FakeRelay.mails(self) -> List<Text> { @kept }

// The first line of each mail that the relay has taken, in order.
pub fn headings() -> List<Text> {
  Relay.mails().map(mail => {
    body = mail.cut_text("\n\n").1 else panic("a mail has a body")
    copy body.lines()[0]
  })
}

pub fn serve() {
  listener = net.listen("127.0.0.1", 2525) catch _ { panic("the relay's port is taken") }
  tasks.workers(() => listener.next_client(), connection => converse(connection) catch _ {})
}

type HungUp {}

fn converse(connection: net.Conn) {
  var lines = streams.LineReader.new_fail_fast(1000), has_sender = false, has_recipient = false
  _ = answer(connection, :greeting, "220 relay")
  loop {
    match next_line(connection, edit lines).cut(' ').0 {
      "EHLO" | "HELO" => {
        pipelining = if Relay.objection()?.pipelines else false { "250-PIPELINING\r\n" } else { "" }
        _ = answer(connection, :hello, "250-relay\r\n{pipelining}250-STARTTLS\r\n250 AUTH PLAIN")
      }
      "STARTTLS" => connection.add("220 go on\r\n")  // A scene's TLS leaves the bytes as they are.
      "AUTH" => _ = answer(connection, :login, "235 welcome")
      "MAIL" => has_sender = answer(connection, :sender, "250 ok")
      "RCPT" if has_sender => has_recipient = answer(connection, :recipient, "250 ok")
      "DATA" if has_recipient => if answer(connection, :data, "354 go on") {
        mail = read_mail(connection, edit lines)
        if answer(connection, :text, "250 taken", mail) { Relay.keep(mail) }
      }
      "QUIT" => return
      else => connection.add("503 5.5.1 Bad sequence of commands\r\n")
    }
  }
}

// Returns whether the reply had the usual code.
fn answer(connection: net.Conn, step: Step, usual: Str, mail: Str = "") -> Bool {
  if Relay.objection() is some(objection)
      and objection.step == step
      and mail.contains(objection.if_text_has) {
    Relay.count_objection()
    _ = tasks.sleep(objection.delay)
    connection.add("{objection.reply}\r\n")
    if objection.hangs_up { fail HungUp {} }
    return objection.reply.starts_with(usual.first_bytes(3))
  }

  connection.add("{usual}\r\n")
  true
}

fn read_mail(connection: net.Conn, edit lines: streams.LineReader) -> Text {
  var mail = ""
  loop {
    line = next_line(connection, edit lines)
    if line == "." { return mail }
    mail.add("{line}\n")
  }
}

fn next_line(connection: net.Conn, edit lines: streams.LineReader) -> Text {
  if not connection.next_line(edit lines) { fail HungUp {} }
  lines.line().utf8_lossy()
}
