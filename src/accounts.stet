// Signing up, logging in and out, and changing a password.
import error
import unicode
import server/account
import server/http { Anyone, NoLimit, Request, Response, SignedIn }
import server/members
import server/verbs { Verbs }
import ./state { database }

pub fn add_routes(edit router: http.Router<Text>) {
  router.write("POST /logout", log_out)

  // These hash a password, so they get a longer time limit.
  router.with(members.slow, group => {
    group.write("POST /join", join)
    group.write("POST /login", log_in)
    group.write("POST /password", change_password)
  })
}

// server/members limits the rate of these two itself.
fn join(_: Anyone<NoLimit>, request: Request) -> Response {
  if could_pass_for_another(members.login_in(request, "name").name) {
    fail error.bad_request("that name could pass for another", code: "bad_name")
  }

  members.sign_up_by_name(request, database)
}

fn log_in(_: Anyone<NoLimit>, request: Request) -> Response {
  members.log_in_by_name(request, database)
}

fn log_out(caller: SignedIn<Text>, request: Request) -> Response {
  members.log_out(request, caller, database)
}

fn could_pass_for_another(name: Str) -> Bool {
  has_latin = name.chars.any(c => c is 'A'..='Z' | 'a'..='z')
  has_greek_or_cyrillic = name.chars.any(c => c is '\u{370}'..='\u{52f}')
  has_full_width = name.chars.any(c => c is '\u{ff01}'..='\u{ff5e}')
  (has_latin and has_greek_or_cyrillic) or has_full_width or name.contains("  ")
}

// This ends all of the member's logins, and replies with a new one.
fn change_password(caller: SignedIn<Text>, request: Request) -> Response {
  (current, wanted) = (account.password_in(request, "old_password"), account.password_in(request))
  check_is_not_own_name(caller, request)
  members.new_password(
    request,
    caller,
    current,
    wanted,
    database,
    (_, member) => member.to_response(),
  )
}

// Sign-up refuses a member's name as their password, but `members.new_password` doesn't.
fn check_is_not_own_name(caller: SignedIn<Text>, request: Request) {
  // This fails only for a password with a NUL, which no name has.
  password = account.text_in(request, "password") catch _ { return }
  member = database.members().get(caller.id) else panic("members are never removed")
  if caseless(password) == caseless(member.name) {
    fail error.bad_request("the password can't be your name", code: "bad_password")
  }
}

// Sign-up also takes the Turkish ı and İ for i.
fn caseless(text: Str) -> Text {
  unicode.name_key(text).replace("ı", "i").replace("i\u{307}", "i")
}
