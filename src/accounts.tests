import server/scenarios { TestClient, anonymous, as_user, count_writes_containing, kill, start }
import ./scenes { admin, create_account, enroll, with_server }

with scenarios

const intruder = `{"id":"eve","name":"Eve","role":"teacher"}`

test "only the admin creates accounts" {
  with_server(() => {
    expect anonymous().post("/accounts", intruder).status() == 401
    for role in ["student", "terminal", "teacher"] {
      expect enroll(role, role).post("/accounts", intruder).status() == 403
    }
  })
}

test "an id is given once, even across a crash" {
  with_server(() => {
    expect create_account("asha", "student").status() == 201
    kill()
    start([])
    expect create_account("asha", "teacher").text_at("error") == "id_taken"
    expect create_account("Asha", "student").status() == 400
    expect create_account("ravi", "admin").status() == 400
  })
}

test "a token is never written to the disk" {
  with_server(() => {
    token = create_account("asha", "student").text_at("token")
    expect count_writes_containing("asha") > 0 and count_writes_containing(token) == 0
  })
}

// A token that works gets 403 from an admin's route, and one that doesn't gets 401.
fn is_signed_in(client: TestClient) -> Bool { client.post("/accounts", intruder).status() == 403 }

test "a token stops working once it's replaced or revoked" {
  with_server(() => {
    lost = enroll("asha", "student")
    fresh = as_user("asha").with_login(admin().post("/accounts/asha/token", ""))
    expect is_signed_in(fresh) and not is_signed_in(lost)
    expect fresh.post("/accounts/asha/token", "").status() == 403

    expect admin().delete("/accounts/asha/token").status() == 204
    expect not is_signed_in(fresh)
    expect admin().delete("/accounts/nobody/token").status() == 404
  })
}
