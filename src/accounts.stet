// The admin's routes, which give students, terminals and teachers their tokens.
import codec
import error
import json { Json }
import server/auth
import server/http { Request, Staff }
import server/verbs { Verbs }
import ./names { Handle, Label }
import ./state { Account, database, Role, State }

pub fn add_routes(edit router: http.Router<Text>) {
  router.write("POST /accounts", create)
  router.write("POST /accounts/:id/token", replace_token)
  router.write("DELETE /accounts/:id/token", revoke_token)
}

data Profile is Json { id: Handle, name: Label, role: Role }

fn create(admin: Staff<Text>, request: Request, profile: Profile) -> http.Response {
  token = auth.new_token()
  account = Account { name: profile.name, role: profile.role, token_hash: codec.hex(token.hash) }
  database
    .write(request, admin, (state, _) => {
      if state.accounts.has(profile.id) {
        fail error.conflict("that id is in use", code: "id_taken")
      }

      state.accounts.insert(profile.id, account)
      http.json_of(201, profile)
    })
    .with_token("token", token)
}

fn replace_token(admin: Staff<Text>, request: Request, id: Handle) -> http.Response {
  token = auth.new_token()
  hash = codec.hex(token.hash)
  database
    .write(request, admin, (state, _) => {
      set_token_hash(edit state, id, hash)
      http.empty(201)
    })
    .with_token("token", token)
}

fn revoke_token(admin: Staff<Text>, request: Request, id: Handle) -> http.Response {
  database.write(request, admin, (state, _) => {
    set_token_hash(edit state, id, none)
    http.empty(204)
  })
}

fn set_token_hash(edit state: State, id: Str, hash: Text?) {
  if not state.accounts.update(id, account => { account.token_hash = hash }) {
    fail error.not_found("there's no such account")
  }
}
