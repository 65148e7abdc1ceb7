// Planners' accounts and sessions. Each planner chooses their own password, with a code that's
// mailed to them. Nobody else can set it, since they could then sign off their own changes in that
// name.
import backoff
import error
import json { Json }
import server/account
import server/auth
import server/db { Tx }
import server/http { Anyone, NoLimit, Request, Response, SignedIn, Staff }
import server/mail
import server/members
import server/members_sql
import server/password_reset
import server/verbs { Verbs }
import ./mailer { Mailer }

const accounts: members_sql.Accounts = members_sql.Accounts {
  options: members.Options { names: :confirmed_emails },
}

// An admin is a planner who also manages the accounts. Every other planner has role 0.
pub const admin_role = 1

// This runs at every start, so it waits out a lost connection to the database. It's safe to repeat,
// since each name is only ever added once.
pub fn add_first_admin() {
  backoff.retry(
    () => members.add_admin_from_env("ADMIN_EMAIL", "ADMIN_PASSWORD", accounts, admin_role),
    should_retry: e => e.retry_advice() is :retry | :outcome_unknown,
    max_attempts: 100,
    max_delay: 10s,
  )
}

pub fn identify(request: http.SignInRequest) -> auth.SignIn<Text> {
  members_sql.identify_caller(request, accounts)
}

pub fn add_routes(edit router: http.Router<Text>) {
  router.with(members.slow, group => {
    group.write("POST /login", log_in)
    group.write("POST /password", choose_password)
  })

  router.write("POST /password/forgot", request_code)
  router.write("POST /logout", log_out)
  router.read("GET /planners", list)
  router.change("POST /planners", invite)
  router.change("POST /planners/:id/disable", disable)
  router.change("POST /planners/:id/enable", enable)
}

// The library limits how often these three can be tried, so they need no limit of their own.
fn log_in(_: Anyone<NoLimit>, request: Request) -> Response {
  members.log_in_by_name(request, accounts)
}

fn choose_password(_: Anyone<NoLimit>, request: Request) -> Response {
  (code, password) = (account.text_in(request, "code"), account.password_in(request))
  password_reset.finish(request, code, password, accounts, (_, _) => http.empty(204))
}

fn request_code(_: Anyone<NoLimit>, request: Request) -> Response {
  password_reset.request_code(request, account.text_in(request, "name"), accounts)
  http.empty(202)
}

fn log_out(planner: SignedIn<Text>, request: Request) -> Response {
  members.log_out(request, planner, accounts)
}

data Planner is Json { id: Text, name: Text, is_admin: Bool, is_invited: Bool, is_disabled: Bool }
data Planners is Json { items: List<Planner> }

fn list(_: SignedIn<Text>) -> Planners {
  Planners {
    items: members_sql.list().items.map(member => Planner {
      id: member.id,
      name: member.name,
      is_admin: member.role >= admin_role,
      is_invited: member.invited,
      is_disabled: member.disabled,
    }),
  }
}

data Invitation is Json { name: Text }

fn invite(admin: Staff<Text>, edit tx: Tx, invitation: Invitation) {
  _ = password_reset.invite(edit tx, invitation.name, members.as_staff(admin), accounts)
}

// An account is never removed, so that a sign-off always names someone.
fn disable(admin: Staff<Text>, edit tx: Tx, id: Str) {
  members.disable(edit tx, id, permission_over(id, admin), accounts)
}

fn enable(admin: Staff<Text>, edit tx: Tx, id: Str) {
  members.enable(edit tx, id, permission_over(id, admin), accounts)
}

// An admin may disable or enable anyone else. The route checks in the same transaction that the
// caller is still enabled, so if two disable each other at once, the second gets 401.
fn permission_over(id: Str, admin: Staff<Text>) -> members.Permission {
  if id == admin.id {
    fail error.forbidden("You can't disable or enable yourself.", code: "outranked")
  }

  members.allowed_by_app()
}

// Runs until the server stops.
pub fn mail_codes(outgoing: Mailer) {
  with mail.Transport = outgoing.relay {
    password_reset.mail_codes(
      outgoing.sender.as_str(),
      accounts,
      code => code_text(code, "an hour"),
      invitation_text: code => code_text(code, "a week"),
      invitation_subject: "You're invited to plan possessions",
    )
  }
}

fn code_text(code: Str, lifetime: Str) -> Text {
  "{code}\n\nTo choose a password, send it with that code to POST /password within {lifetime}.\n"
}
