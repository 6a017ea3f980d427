// Who is calling. No role includes another, so each has a type of its own for handlers to take.
import error
import settings
import server/auth
import server/config
import server/http { SignedIn }
import server/verbs { NoDatabase }

type Role = operations | policy_officer

pub type StaffTokens { operations: config.Tokens, policy: config.Tokens }

pub fn StaffTokens.from_env() -> StaffTokens {
  operations = config.tokens_from_env("OPERATIONS_TOKENS")
  policy = config.tokens_from_env("POLICY_TOKENS")
  if policy.overlaps(operations) {
    fail settings.invalid("POLICY_TOKENS", "shares a token with OPERATIONS_TOKENS")
  }

  StaffTokens { operations, policy }
}

pub fn sign_in(staff: StaffTokens, request: http.SignInRequest) -> auth.SignIn<Text> {
  if auth.verify_token(request.bearer(), staff.operations) is some(proof) {
    return auth.by_proof(proof, Int(Role.operations))
  }

  auth.by_proof(auth.verify_token(request.bearer(), staff.policy), Int(Role.policy_officer))
}

fn require_role(caller: SignedIn<Text>, role: Role) {
  if caller.role != Int(role) {
    fail error.forbidden("This needs the role {role}.", code: "wrong_role")
  }
}

pub check PolicyOfficer { pub readonly caller: SignedIn<Text> }

pub PolicyOfficer is verbs.Caller<Text> {
  checks = ["policy officer"]
  fn admit(take by: SignedIn<Text>, _given: (), edit _tx: NoDatabase) -> PolicyOfficer {
    require_role(by, :policy_officer)
    PolicyOfficer { caller: by }
  }
}

pub check Operations { pub readonly caller: SignedIn<Text> }

pub Operations is verbs.Caller<Text> {
  checks = ["operations"]
  fn admit(take by: SignedIn<Text>, _given: (), edit _tx: NoDatabase) -> Operations {
    require_role(by, :operations)
    Operations { caller: by }
  }
}
