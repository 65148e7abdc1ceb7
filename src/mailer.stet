// The settings for sending mail, and one try at handing a notice to the relay.
import codec
import error
import settings
import sha256
import smtp
import server/mail

pub type Mailer {
  pub readonly relay: mail.Relay,
  pub readonly sender: smtp.Address,
  readers: smtp.Address,  // The mailing list that gets the notices.
  only_prints: Bool,      // SMTP=log
}

// Fails if a setting is missing or wrong, with a message that names it.
pub fn from_settings() -> Mailer {
  Mailer {
    relay: relay_from_settings(),
    sender: settings.parsed("MAIL_FROM", smtp.Address.parse, "an email address")
      else fail settings.invalid("MAIL_FROM", "it isn't set"),
    readers: settings.parsed("NOTICES_TO", smtp.Address.parse, "an email address")
      else fail settings.invalid("NOTICES_TO", "it isn't set"),
    only_prints: settings.text("SMTP") is some(address) and address == "log",
  }
}

fn relay_from_settings() -> mail.Relay {
  if settings.has("SMTP_LOGIN") { return mail.relay("SMTP").with_login_from_env("SMTP_LOGIN") }

  // A relay on any other machine has to offer TLS, and `relay_plain` fails for one.
  mail.relay_plain("SMTP") catch _ { mail.relay("SMTP") }
}

// Calls `before_last_line` just before the line that completes the mail. If this fails, the relay
// hasn't taken the mail.
//
// The mail is sent raw, since `mail.try_send_smtp_if` doesn't say which step a reply answered, and
// `mail.send_with` would make it multipart.
pub fn Mailer.send(
  self,
  key: Str,
  subject: Str,
  text: Str,
  before_last_line: fn() fails error.Error,
) -> mail.SendResult {
  message = smtp.Mail {
    sender: smtp.Mailbox { name: "", address: @sender },
    to: [smtp.Mailbox { name: "", address: @readers }],
    subject,
    text,
  }

  options = mail.Options { command_timeout: 20s }
  if @only_prints {
    before_last_line()
    return mail.send(@relay, message, options)  // A raw mail's text wouldn't be printed.
  }

  var written = ""
  message.write(Clock.now(), @unique_id(key), edit written)

  var session = mail.new_session(@relay, options)
  sent = session.send_raw(@sender, [@readers], mail.RawOptions {}, body => {
    body.write(written)
    before_last_line()
  })

  session.close()
  sent
}

// For the Message-ID. A notice has to get the same one at every try, in every release.
fn Mailer.unique_id(self, key: Str) -> Text {
  codec.hex(sha256.sha256("{@sender.as_str()} {key}")[..16])
}
