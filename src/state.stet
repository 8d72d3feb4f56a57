// The stored data, and the rules that every change to it has to pass.
import error
import server/saved_state { Tx }
import server/store
import ./exam { Exam }
import ./names { Label }

pub type Role = student | terminal | teacher

// `token_hash` is none once the account's token has been revoked.
pub data Account { name: Label, role: Role, token_hash: Text? }

pub data AccountIndexes { token_hash: store.Index<Text> }

pub AccountIndexes is store.Indexes<Text, Account> {
  fn add_keys(edit self, _id: Text, account: Account) {
    if account.token_hash is some(hash) { @token_hash.add_unique(hash) }
  }
}

// One student at one exam. `terminals` are those that have been given their paper.
pub data Sitting { version: Int, terminals: List<Text> }

// The tables that grow by thousands of rows each week are on disk.
pub type State {
  pub accounts: store.Table<Text, Account, store.InMemory, AccountIndexes> = store.Table(),
  pub exams: store.Table<Text, Frozen<Exam>> = store.Table(),
  // By exam and student.
  pub sittings: store.Table<(Text, Text), Sitting, store.OnDisk> = store.Table(),
}

pub State is store.Tables

pub const database = saved_state.Database<State>.new()

pub fn State.exam(self, id: Str) -> Frozen<Exam> {
  @exams.get(id) else fail error.not_found("there's no such exam")
}

pub State is saved_state.Stored {
  fn rules(before: State, after: State, edit tx: Tx) {
    // A new table won't compile until it's listed here.
    State { accounts, exams, sittings } = after

    roles_are_fixed =
      accounts.all_changes(before.accounts, (_, was, now) => was is none or was?.role == now?.role)
    tx.guard_rule("an account stays, and keeps its role", roles_are_fixed)

    tx.guard_rule("an exam never changes", exams.all_old_rows(before.exams, _ => false))

    versions_are_fixed = sittings.all_changes(
      before.sittings,
      (_, was, now) => was is none or was?.version == now?.version,
    )
    tx.guard_rule("a sitting stays, and keeps its version", versions_are_fixed)
  }

  // Stops a write whose token was revoked while it was under way.
  fn check_caller(self, user: saved_state.AppUser, _now: Moment) {
    hash = user.key_hash else return
    if @accounts.find(it => it.token_hash, hash) is none {
      fail error.new(401, code: "token_revoked")
    }
  }
}
