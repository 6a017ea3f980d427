// Who is calling. No role includes another, so each has a type of its own for handlers to take.
import codec
import error
import settings
import server/auth
import server/config
import server/http { SignedIn }
import server/verbs { NoDatabase }
import ./records { team_user }
import ./state { database }

pub type Role = team | operations | policy_officer

// Changes by this role, or a later one, may use the store's reserve. Releases go on when the disk
// is full, so the policy officer has to be able to put one off.
pub const reserve_role = Int(Role.policy_officer)

pub type StaffTokens { operations: config.Tokens, policy: config.Tokens }

pub fn StaffTokens.from_env() -> StaffTokens {
  operations = config.tokens_from_env("OPERATIONS_TOKENS")
  policy = config.tokens_from_env("POLICY_TOKENS")
  if policy.overlaps(operations) {
    fail settings.invalid("POLICY_TOKENS", "shares a token with OPERATIONS_TOKENS")
  }

  StaffTokens { operations, policy }
}

pub fn sign_in(staff: StaffTokens, request: http.SignInRequest) -> auth.SignIn<Text> {
  if auth.verify_token(request.bearer(), staff.operations) is some(proof) {
    return auth.by_proof(proof, Int(Role.operations))
  }

  if auth.verify_token(request.bearer(), staff.policy) is some(proof) {
    return auth.by_proof(proof, Int(Role.policy_officer))
  }

  auth.by_hash(request.bearer(), hash => {
    team = database.state().team_with_key(codec.hex(hash)) else return :unknown
    :found(team_user(team), Int(Role.team))
  })
}

pub fn require_role(caller: SignedIn<Text>, role: Role) {
  if caller.role != Int(role) {
    fail error.forbidden("This needs the role {role}.", code: "wrong_role")
  }
}

pub check PolicyOfficer { pub readonly caller: SignedIn<Text> }

pub PolicyOfficer is verbs.Caller<Text> {
  checks = ["policy officer"]
  fn admit(take by: SignedIn<Text>, _given: (), edit _tx: NoDatabase) -> PolicyOfficer {
    require_role(by, :policy_officer)
    PolicyOfficer { caller: by }
  }
}

pub check Operations { pub readonly caller: SignedIn<Text> }

pub Operations is verbs.Caller<Text> {
  checks = ["operations"]
  fn admit(take by: SignedIn<Text>, _given: (), edit _tx: NoDatabase) -> Operations {
    require_role(by, :operations)
    Operations { caller: by }
  }
}

// Either kind of staff, for a route whose body says which role it needs.
pub check AnyStaff { pub readonly caller: SignedIn<Text> }

pub AnyStaff is verbs.Caller<Text> {
  checks = ["staff"]
  fn admit(take by: SignedIn<Text>, _given: (), edit _tx: NoDatabase) -> AnyStaff {
    if by.role != Int(Role.operations) and by.role != Int(Role.policy_officer) {
      fail error.forbidden("This needs a staff role.", code: "wrong_role")
    }

    AnyStaff { caller: by }
  }
}

pub check Team { pub readonly caller: SignedIn<Text> }

pub Team is verbs.Caller<Text> {
  checks = ["team"]
  fn admit(take by: SignedIn<Text>, _given: (), edit _tx: NoDatabase) -> Team {
    require_role(by, :team)
    Team { caller: by }
  }
}
