// The settings for sending mail.
import settings
import smtp
import server/mail

pub type Mailer {
  pub readonly relay: mail.Relay,
  pub readonly sender: smtp.Address,
  pub readonly readers: smtp.Address,  // The mailing list that gets the notices.
}

// Fails if a setting is missing or wrong, with a message that names it.
pub fn from_settings() -> Mailer {
  Mailer {
    relay: relay_from_settings(),
    sender: settings.parsed("MAIL_FROM", smtp.Address.parse, "an email address")
      else fail settings.invalid("MAIL_FROM", "it isn't set"),
    readers: settings.parsed("NOTICES_TO", smtp.Address.parse, "an email address")
      else fail settings.invalid("NOTICES_TO", "it isn't set"),
  }
}

fn relay_from_settings() -> mail.Relay {
  if settings.has("SMTP_LOGIN") { return mail.relay("SMTP").with_login_from_env("SMTP_LOGIN") }

  // A relay on any other machine has to offer TLS, and `relay_plain` fails for one.
  mail.relay_plain("SMTP") catch _ { mail.relay("SMTP") }
}
