// A plan's statuses, and every change from one to another. Callers check that a change is allowed.
//
// An approved plan holds the piece that its next step is taken from, and that's all that a
// reservation is. So it begins with the approval, and ends with any other status.
import json { Json }
import sql { Row }
import server/db { Tx }
import server/row_ids { Id }
import ./access { Pieces, Plans, Supervisor }

// A plan is broken if what it had reserved turned out to be damaged, lost or worn out, or a step
// that it had left turned out to clash. A proposal is superseded if another plan remade its piece
// while it was waiting.
pub type Status = proposed | approved | completed | canceled | broken | superseded
pub Status is Json
pub Status is Row

// A mold is worn if it's intact, but has too few uses left.
pub type BrokenReason = damaged | lost | worn | clash
pub BrokenReason is Json
pub BrokenReason is Row

pub fn approve(edit tx: Tx, id: Id<Plans>, source_id: Id<Pieces>, supervisor: Supervisor) {
  tx.must_change("""
    update {access.plans()}
    set status = 'approved', held_id = {source_id},
      approved_by = {supervisor.account_id}, approved_at = now()
    where id = {id}
    """)
}

pub fn cancel(edit tx: Tx, id: Id<Plans>) {
  tx.must_change("update {access.plans()} set status = 'canceled', held_id = null where id = {id}")
}

// Completes the plan, and supersedes the proposals that were waiting for the piece that it remade.
pub fn complete(edit tx: Tx, id: Id<Plans>, remade_id: Id<Pieces>) {
  tx.must_change("update {access.plans()} set status = 'completed', held_id = null where id = {id}")
  tx.execute("""
    update {access.plans()} set status = 'superseded'
    where piece_id = {remade_id} and status = 'proposed'
    """)
}

pub fn supersede(edit tx: Tx, id: Id<Plans>) {
  tx.must_change("update {access.plans()} set status = 'superseded' where id = {id}")
}

// Breaks these approved plans at this account's request.
pub fn break_all(edit tx: Tx, ids: [Int], account_id: Int, reason: BrokenReason) {
  // `now()` is when this transaction began, which may be just before an approval that it can see.
  tx.execute("""
    update {access.plans()}
    set status = 'broken', held_id = null,
      broken_by = {account_id}, broken_at = greatest(now(), approved_at), broken_reason = {reason}
    where id = any({ids})
    """)
}
