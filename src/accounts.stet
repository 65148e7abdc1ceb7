// Planners' accounts and sessions.
import server/auth
import server/http { Anyone, NoLimit, Request, Response }
import server/members
import server/members_sql
import server/verbs { Verbs }

const accounts: members_sql.Accounts = members_sql.Accounts {
  options: members.Options { names: :confirmed_emails },
}

// An admin is a planner who also manages the accounts. Every other planner has role 0.
pub const admin_role = 1

pub fn add_first_admin() {
  members.add_admin_from_env("ADMIN_EMAIL", "ADMIN_PASSWORD", accounts, admin_role)
}

pub fn identify(request: http.SignInRequest) -> auth.SignIn<Text> {
  members_sql.identify_caller(request, accounts)
}

pub fn add_routes(edit router: http.Router<Text>) {
  router.with(members.slow, group => group.write("POST /login", log_in))
}

// server/members slows down anyone who guesses, so this needs no limit of its own.
fn log_in(_: Anyone<NoLimit>, request: Request) -> Response {
  members.log_in_by_name(request, accounts)
}
