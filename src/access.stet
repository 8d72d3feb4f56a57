// Who is calling, and what they may do. Each handler's first parameter is one of the callers here.
import codec
import keys
import server/auth
import server/http
import ./state { database, Role }

// The library's roles are numbers. The admin's is the highest, and no account can have it.
pub const admin_level = 3

table level(role: Role) -> Int {
  :student  => 0
  :terminal => 1
  :teacher  => 2
}

claim every role: Role { level(role) < admin_level }

pub fn sign_in(admin_token: keys.Key, request: http.SignInRequest) -> auth.SignIn<Text> {
  admin = auth.verify_key("ADMIN_TOKEN", request.bearer(), admin_token) catch e {
    return auth.key_unavailable(e)
  }

  if admin is not none { return auth.by_proof(admin, admin_level) }

  auth.by_hash(request.bearer(), hash => {
    (id, account) =
      database.state().accounts.find(it => it.token_hash, codec.hex(hash)) else return :unknown
    :found(id, level(account.role))
  })
}
