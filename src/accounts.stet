// The admin's routes, which give students, terminals and teachers their tokens.
import codec
import error
import json { Json }
import server/auth
import server/http { Request, Response, Staff }
import server/verbs { Verbs }
import ./names { Handle, Label }
import ./state { Account, database, Role }

pub fn add_routes(edit router: http.Router<Text>) { router.write("POST /accounts", create) }

data Profile is Json { id: Handle, name: Label, role: Role }

fn create(admin: Staff<Text>, request: Request, profile: Profile) -> Response {
  token = auth.new_token()
  account = Account { name: profile.name, role: profile.role, token_hash: codec.hex(token.hash) }
  database
    .write(request, admin, (state, _) => {
      if state.accounts.has(profile.id) {
        fail error.conflict("that id is in use", code: "id_taken")
      }

      state.accounts.insert(profile.id, account)
      http.json_of(201, profile)
    })
    .with_token("token", token)
}
