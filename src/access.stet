// Who may do what. The two roles are separate: neither includes the other.
import error
import settings
import server/auth
import server/config
import server/http { SignedIn }
import server/verbs
import ./account { Event }

pub const clerk_role = 1
pub const manager_role = 2

claim clerk_role != manager_role

// Each change starts by calling this on `tx.role`. Its `Clerk` or `Manager` has passed already, but
// a proof doesn't know that the change is made for that same caller.
pub fn require_role(role: Int, needed: Int) {
  claim fails == (role != needed)

  if role == needed { return }
  if needed == clerk_role {
    fail error.new(403, "Only a clerk may do this.", code: "forbidden")
  }

  fail error.new(403, "Only the circulation manager may do this.", code: "forbidden")
}

pub fn role_that_records(event: Event) -> Int {
  // The stored rules ask this function. Each route names its own role, apart from it.
  claim result == if event is :correction(_) { manager_role } else { clerk_role }

  match event {
    :purchase(_) | :renewal(_) | :suspension | :resumption => clerk_role
    :correction(_) => manager_role
  }
}

pub type StaffTokens { clerks: config.Tokens, managers: config.Tokens }

pub fn StaffTokens.from_env() -> StaffTokens {
  clerks = config.tokens_from_env("CLERK_TOKENS")
  managers = config.tokens_from_env("MANAGER_TOKENS")
  if clerks.overlaps(managers) {
    fail settings.invalid("MANAGER_TOKENS", "has a token that's also in CLERK_TOKENS")
  }

  StaffTokens { clerks, managers }
}

pub fn StaffTokens.sign_in(self, request: http.SignInRequest) -> auth.SignIn<Text> {
  if auth.verify_token(request.bearer(), @managers) is some(proof) {
    return auth.by_proof(proof, manager_role)
  }

  auth.by_proof(auth.verify_token(request.bearer(), @clerks), clerk_role)
}

pub check Clerk { pub readonly caller: SignedIn<Text> }

pub Clerk is verbs.Caller<Text> {
  checks = ["clerk"]
  fn admit(take by: SignedIn<Text>, _given: (), edit _tx: verbs.NoDatabase) -> Clerk {
    require_role(by.role, clerk_role)
    Clerk { caller: by }
  }
}

pub check Manager { pub readonly caller: SignedIn<Text> }

pub Manager is verbs.Caller<Text> {
  checks = ["manager"]
  fn admit(take by: SignedIn<Text>, _given: (), edit _tx: verbs.NoDatabase) -> Manager {
    require_role(by.role, manager_role)
    Manager { caller: by }
  }
}
