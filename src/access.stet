// Who is calling, and from which region. An administrator has no region, and so reads no values.
import codec
import server/auth
import server/config
import server/http
import ./catalog { database }

pub const admin_role = 1

pub type Admin = http.Staff<Text>

pub fn sign_in(admins: config.Tokens, request: http.SignInRequest) -> auth.SignIn<Text> {
  if auth.verify_token(request.bearer(), admins) is some(proof) {
    return auth.by_proof(proof, admin_role)
  }

  auth.by_hash(request.bearer(), hash => {
    id = codec.hex(hash)
    if database.state().keys.has(id) { :found(id, 0) } else { :unknown }
  })
}
