// Who is calling, and which rows they may reach. The studio's people all see the same workshop, so
// only the accounts are kept apart.

import error
import json { Json }
import keys
import sql { Row }
import server/auth
import server/db { Tx }
import server/http { SignedIn, Staff }
import server/row_ids
import server/tables
import server/verbs

// ## Signing in

// In order of rank, since the library knows a role by its number.
pub type Role = technician | supervisor
pub Role is Json
pub Role is Row

// The first migration adds this account, which is a supervisor.
pub const admin_id = 1

// Whose token a request began with. The admin's is a setting, and any other is stored as its hash.
pub type Bearer { account_id: Int, stored_hash: [u8; 32]? }

data TokenOwner is Row { id: Int, role: Role }

pub fn sign_in(request: http.SignInRequest, admin_token: keys.Key) -> auth.SignIn<Bearer> {
  proof = auth.verify_key("ADMIN_TOKEN", request.bearer(), admin_token) catch e {
    return auth.key_unavailable(e)
  }

  if proof is not none {
    return auth.by_proof_lookup_with_id(
      proof,
      _ => :found(Bearer { account_id: admin_id, stored_hash: none }, Int(Role.supervisor)),
      bearer => "{bearer.account_id}",
    )
  }

  auth.by_hash_with_id(
    request.bearer(),
    hash => {
      owner = Accounts.whole().find_by_token<TokenOwner>("token_hash", hash) else return :unknown
      :found(Bearer { account_id: owner.id, stored_hash: hash }, Int(owner.role))
    },
    bearer => "{bearer.account_id}",
  )
}

// ## Callers
// A handler that takes a Member is for everyone in the studio. One that takes a Supervisor refuses
// technicians. A token may end while its request is arriving, so each is admitted only if the token
// is still good in the handler's own transaction.

pub check Member { pub account_id: Int }

pub Member is verbs.Caller<Bearer> {
  checks = ["current token"]

  fn admit(take by: SignedIn<Bearer>, _given: (), edit tx: Tx) -> Member {
    check_token(edit tx, by.id, by.owner())
    Member { account_id: by.id.account_id }
  }
}

pub check Supervisor { pub account_id: Int, staff: Staff<Bearer> }

pub Supervisor is verbs.Caller<Bearer> {
  checks = ["current token"]

  fn admit(take by: Staff<Bearer>, _given: (), edit tx: Tx) -> Supervisor {
    check_token(edit tx, by.id, http.caller_of_staff(by).owner())
    Supervisor { account_id: by.id.account_id, staff: by }
  }
}

fn check_token(edit tx: Tx, bearer: Bearer, me: auth.Owner) {
  hash = bearer.stored_hash else return
  if tx.one<Int>("select id from {Accounts.readable(me)} where token_hash = {hash}") is none {
    fail error.new(401, "the token has been replaced")
  }
}

// ## Tables

pub type Accounts {}

Accounts is tables.OfMember {
  name = "account"
  member_column = "id"
}

pub fn accounts(supervisor: Supervisor) -> sql.Writable<Accounts, sql.Everyone> {
  Accounts.whole().for_staff(supervisor.staff)
}

pub type Materials {}
Materials is tables.Shared { name = "material" }

pub Materials is row_ids.Table {
  Key = Int
  fn column() -> row_ids.Column { Materials.whole().ids_in("id") }
}

pub fn materials() -> sql.Writable<Materials, sql.Everyone> { Materials.rows() }

pub type Clashes {}
Clashes is tables.Shared { name = "clash" }

pub Clashes is row_ids.Table {
  Key = Int
  fn column() -> row_ids.Column { Clashes.whole().ids_in("id") }
}

pub fn clashes() -> sql.Writable<Clashes, sql.Everyone> { Clashes.rows() }

pub type Pieces {}
Pieces is tables.Shared { name = "piece" }

pub Pieces is row_ids.Table {
  Key = Int
  fn column() -> row_ids.Column { Pieces.whole().ids_in("id") }
}

pub fn pieces() -> sql.Writable<Pieces, sql.Everyone> { Pieces.rows() }

pub type Plans {}
Plans is tables.Shared { name = "plan" }

pub Plans is row_ids.Table {
  Key = Int
  fn column() -> row_ids.Column { Plans.whole().ids_in("id") }
}

pub fn plans() -> sql.Writable<Plans, sql.Everyone> { Plans.rows() }

pub type Steps {}
Steps is tables.Shared { name = "plan_step" }

pub fn steps() -> sql.Writable<Steps, sql.Everyone> { Steps.rows() }
