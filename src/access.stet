// Who may do what. The two roles are separate: neither includes the other.
import error
import settings
import server/auth
import server/config
import server/http { SignedIn }
import server/verbs
import ./account { Event }

pub const clerk_role = 1
pub const manager_role = 2

pub fn role_that_records(event: Event) -> Int {
  match event {
    :purchase(_) | :renewal(_) | :suspension | :resumption => clerk_role
    :correction(_) => manager_role
  }
}

pub type StaffTokens { clerks: config.Tokens, managers: config.Tokens }

pub fn StaffTokens.from_env() -> StaffTokens {
  clerks = config.tokens_from_env("CLERK_TOKENS")
  managers = config.tokens_from_env("MANAGER_TOKENS")
  if clerks.overlaps(managers) {
    fail settings.invalid("MANAGER_TOKENS", "has a token that's also in CLERK_TOKENS")
  }

  StaffTokens { clerks, managers }
}

pub fn StaffTokens.sign_in(self, request: http.SignInRequest) -> auth.SignIn<Text> {
  if auth.verify_token(request.bearer(), @managers) is some(proof) {
    return auth.by_proof(proof, manager_role)
  }

  auth.by_proof(auth.verify_token(request.bearer(), @clerks), clerk_role)
}

pub check Clerk { pub readonly caller: SignedIn<Text> }

pub Clerk is verbs.Caller<Text> {
  checks = ["clerk"]
  fn admit(take by: SignedIn<Text>, _given: (), edit _tx: verbs.NoDatabase) -> Clerk {
    if by.role != clerk_role {
      fail error.new(403, "Only a clerk may do this.", code: "forbidden")
    }

    Clerk { caller: by }
  }
}

pub check Manager { pub readonly caller: SignedIn<Text> }

pub Manager is verbs.Caller<Text> {
  checks = ["manager"]
  fn admit(take by: SignedIn<Text>, _given: (), edit _tx: verbs.NoDatabase) -> Manager {
    if by.role != manager_role {
      fail error.new(403, "Only the circulation manager may do this.", code: "forbidden")
    }

    Manager { caller: by }
  }
}
