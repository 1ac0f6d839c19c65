// Who is calling, and from which region. An administrator has no region, and so reads no values.
import codec
import error
import server/auth
import server/config
import server/http
import server/verbs
import ./catalog { database, Role }
import ./names { Region }

pub const admin_role = 1

pub type Admin = http.Staff<Text>

pub fn sign_in(admins: config.Tokens, request: http.SignInRequest) -> auth.SignIn<Text> {
  if auth.verify_token(request.bearer(), admins) is some(proof) {
    return auth.by_proof(proof, admin_role)
  }

  auth.by_hash(request.bearer(), hash => {
    id = codec.hex(hash)
    if database.state().keys.has(id) { :found(id, 0) } else { :unknown }
  })
}

// Someone who has a key of either role, and the region that it was issued for.
pub check Employee { pub readonly region: Region }

pub check Clerk { pub readonly caller: http.SignedIn<Text>, pub readonly region: Region }

pub check Analyst { pub readonly caller: http.SignedIn<Text>, pub readonly region: Region }

// Whose rights a caller has, on a route that's open to administrators too.
pub type Authority = administrator | employee_in(Region)

pub check ClerkOrAdmin {
  pub readonly caller: http.SignedIn<Text>,
  pub readonly authority: Authority,
}

pub check AnalystOrAdmin {
  pub readonly caller: http.SignedIn<Text>,
  pub readonly authority: Authority,
}

pub Employee is verbs.Caller<Text> {
  checks = ["key"]
  fn admit(take by: http.SignedIn<Text>, _given: (), edit _tx: verbs.NoDatabase) -> Employee {
    Employee { region: region_of(by, Role.all) }
  }
}

pub Clerk is verbs.Caller<Text> {
  checks = ["key", "clerk"]
  fn admit(take by: http.SignedIn<Text>, _given: (), edit _tx: verbs.NoDatabase) -> Clerk {
    region = region_of(by, [:clerk])
    Clerk { caller: by, region }
  }
}

pub Analyst is verbs.Caller<Text> {
  checks = ["key", "analyst"]
  fn admit(take by: http.SignedIn<Text>, _given: (), edit _tx: verbs.NoDatabase) -> Analyst {
    region = region_of(by, [:analyst])
    Analyst { caller: by, region }
  }
}

pub ClerkOrAdmin is verbs.Caller<Text> {
  checks = ["clerk or administrator"]
  fn admit(take by: http.SignedIn<Text>, _given: (), edit _tx: verbs.NoDatabase) -> ClerkOrAdmin {
    authority = authority_of(by, :clerk)
    ClerkOrAdmin { caller: by, authority }
  }
}

pub AnalystOrAdmin is verbs.Caller<Text> {
  checks = ["analyst or administrator"]
  fn admit(take by: http.SignedIn<Text>, _given: (), edit _tx: verbs.NoDatabase) -> AnalystOrAdmin {
    authority = authority_of(by, :analyst)
    AnalystOrAdmin { caller: by, authority }
  }
}

fn authority_of(caller: http.SignedIn<Text>, role: Role) -> Authority {
  if caller.role == admin_role { :administrator } else { :employee_in(region_of(caller, [role])) }
}

fn region_of(caller: http.SignedIn<Text>, roles: [Role]) -> Region {
  if caller.role == admin_role { fail error.forbidden(code: "wrong_role") }
  key = database.state().keys.get(caller.id) else fail error.new(401, code: "key_revoked")
  if not roles.has(key.role) { fail error.forbidden(code: "wrong_role") }
  key.region
}
