// Who is calling, and which rows they may reach. The studio's people all see the same workshop, so
// only the accounts are kept apart.

import json { Json }
import keys
import sql { Row }
import server/auth
import server/http { SignedIn, Staff }
import server/row_ids
import server/tables

// ## Callers
// A handler that takes a SignedIn is for everyone in the studio. One that takes a Supervisor
// refuses technicians.

pub type Supervisor = Staff<Text>

// In order of rank, since the library knows a role by its number.
pub type Role = technician | supervisor
pub Role is Json
pub Role is Row

// The first migration adds this account, which is a supervisor.
pub const admin_id = 1

data TokenOwner is Row { id: Int, role: Role }

// The admin's token is a setting. Every other is stored, as its hash.
pub fn sign_in(request: http.SignInRequest, admin_token: keys.Key) -> auth.SignIn<Text> {
  proof = auth.verify_key("ADMIN_TOKEN", request.bearer(), admin_token) catch e {
    return auth.key_unavailable(e)
  }

  if proof is not none {
    return auth.by_proof_lookup(proof, _ => :found("{admin_id}", Int(Role.supervisor)))
  }

  auth.by_hash(request.bearer(), hash => {
    owner = Accounts.whole().find_by_token<TokenOwner>("token_hash", hash) else return :unknown
    :found("{owner.id}", Int(owner.role))
  })
}

pub fn account_id(caller_id: Str) -> Int {
  caller_id.to_int() else panic("sign_in gives an account's number")
}

// ## Tables

pub type Accounts {}

Accounts is tables.OfMember {
  name = "account"
  member_column = "id"
}

pub fn accounts(supervisor: Supervisor) -> sql.Writable<Accounts, sql.Everyone> {
  Accounts.whole().for_staff(supervisor)
}

pub type Materials {}
Materials is tables.Shared { name = "material" }

pub Materials is row_ids.Table {
  Key = Int
  fn column() -> row_ids.Column { Materials.whole().ids_in("id") }
}

pub fn materials() -> sql.Writable<Materials, sql.Everyone> { Materials.rows() }

pub type Pieces {}
Pieces is tables.Shared { name = "piece" }

pub Pieces is row_ids.Table {
  Key = Int
  fn column() -> row_ids.Column { Pieces.whole().ids_in("id") }
}

pub fn pieces() -> sql.Writable<Pieces, sql.Everyone> { Pieces.rows() }

pub type Plans {}
Plans is tables.Shared { name = "plan" }

pub Plans is row_ids.Table {
  Key = Int
  fn column() -> row_ids.Column { Plans.whole().ids_in("id") }
}

pub fn plans() -> sql.Writable<Plans, sql.Everyone> { Plans.rows() }

pub type Steps {}
Steps is tables.Shared { name = "plan_step" }

pub fn steps() -> sql.Writable<Steps, sql.Everyone> { Steps.rows() }
