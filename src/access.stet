// Who is calling, and what they may do. Each handler's first parameter is one of the callers here.
import codec
import error
import keys
import sha256
import server/auth
import server/http { Request, SignedIn }
import server/verbs
import ./state { Account, database, Role, Sitting }

// The library's roles are numbers. The admin's is the highest, and no account can have it.
pub const admin_level = 3

table level(role: Role) -> Int {
  :student  => 0
  :terminal => 1
  :teacher  => 2
}

claim every role: Role { level(role) < admin_level }

pub fn sign_in(admin_token: keys.Key, request: http.SignInRequest) -> auth.SignIn<Text> {
  admin = auth.verify_key("ADMIN_TOKEN", request.bearer(), admin_token) catch e {
    return auth.key_unavailable(e)
  }

  if admin is not none { return auth.by_proof(admin, admin_level) }

  auth.by_hash(request.bearer(), hash => {
    (id, account) =
      database.state().accounts.find(it => it.token_hash, codec.hex(hash)) else return :unknown
    :found(id, level(account.role))
  })
}

// Roles aren't ranked: a teacher can't upload answers, and the admin can't see keys.
fn require_role(caller: SignedIn<Text>, role: Role) {
  claim succeeds == (caller.role == level(role))

  if caller.role != level(role) {
    fail error.forbidden("your role can't do that", code: "wrong_role")
  }
}

pub check Teacher { pub readonly caller: SignedIn<Text> }

pub Teacher is verbs.Caller<Text> {
  checks = ["teacher"]
  fn admit(take by: SignedIn<Text>, _given: (), edit _tx: verbs.NoDatabase) -> Teacher {
    require_role(by, :teacher)
    Teacher { caller: by }
  }
}

pub check Terminal { pub readonly caller: SignedIn<Text> }

pub Terminal is verbs.Caller<Text> {
  checks = ["terminal"]
  fn admit(take by: SignedIn<Text>, _given: (), edit _tx: verbs.NoDatabase) -> Terminal {
    require_role(by, :terminal)
    Terminal { caller: by }
  }
}

// A terminal speaks only for the students whose paper it has been given.
pub fn Terminal.require_seated(self, sitting: Sitting) {
  claim succeeds == sitting.terminals.has(@caller.id)

  if not sitting.terminals.has(@caller.id) {
    fail error.forbidden("this terminal didn't seat that student", code: "other_terminal")
  }
}

// What a student signed in with at a terminal. It's hashed as it's read, so that the token itself
// isn't passed to code that could save, log or send it.
pub type StudentToken { hash: Text }

pub fn student_token(request: Request) -> StudentToken? {
  token = try request.header_bytes("student-token")
  StudentToken { hash: codec.hex(sha256.sha256(token)) }
}

pub spec fn is_current_token(token: StudentToken?, student: Account) -> Bool {
  token is some(given) and student.token_hash is some(current) and given.hash == current
}

pub fn require_signed_in(student: Account, token: StudentToken?) {
  claim succeeds == is_current_token(token, student)

  if token is some(given) and student.token_hash == given.hash { return }
  fail error.forbidden("the student has to sign in here", code: "wrong_student_token")
}

// A teacher or a student.
pub check ResultReader { caller: SignedIn<Text> }

pub ResultReader is verbs.Caller<Text> {
  checks = ["teacher or student"]
  fn admit(take by: SignedIn<Text>, _given: (), edit _tx: verbs.NoDatabase) -> ResultReader {
    if by.role != level(:teacher) { require_role(by, :student) }
    ResultReader { caller: by }
  }
}

pub spec fn ResultReader.is_student(self) -> Bool { @caller.role == level(:student) }

// A result shows the keys, so a student sees only their own, and only once it's been released.
pub spec fn ResultReader.may_see(self, student_id: Str, is_released: Bool) -> Bool {
  @caller.role == level(:teacher) or (@caller.id == student_id and is_released)
}

pub fn ResultReader.can_see(self, student_id: Str, is_released: Bool) -> Bool {
  claim result == @may_see(student_id, is_released)

  @caller.role == level(:teacher) or (@caller.id == student_id and is_released)
}

pub fn ResultReader.require_may_see(self, student_id: Str, is_released: Bool) {
  claim succeeds == @may_see(student_id, is_released)

  if @can_see(student_id, is_released) { return }
  if @caller.id != student_id {
    fail error.forbidden("those aren't your results", code: "not_yours")
  }

  fail error.forbidden("the results aren't out yet", code: "not_released")
}
