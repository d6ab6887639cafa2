// The tables, and the rules that the database keeps whichever route writes to them.
import server/db
import server/db_rules
import server/idempotency_sql

pub type Migrations {}

// At startup the server runs any of these that it hasn't run before. To change a table, add a step
// at the end, and never edit one that has run. Give it `block_rollback`, or else an earlier build
// would still start, and ignore what's new.
pub Migrations is db.Schema {
  steps = [
    // Another app has another id, so neither starts on the other's database. Only change it if you
    // copy this project to begin a new app.
    db.app_id("9ba070f13579ef87"),
    idempotency_sql.create_table,
    db.step(
      "create_account",
      """
        create table account (
          id bigserial primary key,
          name text not null,
          role text not null,
          token_hash bytea unique);
        insert into account (name, role) values ('admin', 'supervisor')
        """,
    ),
    db.step(
      "create_material",
      """
        create table material (
          id bigserial primary key,
          name text not null,
          makes text not null check (makes in ('mold', 'cast')),
          shrinkage_percent numeric(6, 3) not null,
          minutes bigint not null check (minutes > 0),
          uses bigint check (uses > 0),
          in_stock boolean not null default true,
          constraint only_molds_wear check ((makes = 'mold') = (uses is not null)));
        create unique index material_in_stock_by_name on material (name, makes) where in_stock
        """,
    ),
    db.step(
      "create_piece",
      """
        create table piece (
          id bigserial primary key,
          name text not null,
          kind text not null check (kind in ('sculpture', 'mold', 'cast')),
          design_id bigint not null references piece,
          parent_id bigint references piece,
          material_id bigint references material,
          size_mm numeric(9, 3) not null check (size_mm > 0),
          uses_left bigint check (uses_left >= 0),
          constraint only_molds_have_uses check ((kind = 'mold') = (uses_left is not null)),
          constraint a_sculpture_is_its_own_design check ((kind = 'sculpture') = (design_id = id)));
        create index piece_by_design on piece (design_id, id)
        """,
    ),
    db_rules.on_insert(
      "piece_follows_its_parent",
      "piece",
      """
        new.kind = 'sculpture' or exists (
          select 1 from piece parent, material
          where parent.id = new.parent_id and material.id = new.material_id
            and parent.design_id = new.design_id
            and (parent.kind = 'mold') <> (new.kind = 'mold')
            and material.makes = new.kind)
        """,
    ),
    db_rules.on_update(
      "lineage_is_final",
      "piece",
      """
        (new.kind, new.design_id, new.parent_id, new.material_id, new.size_mm)
          is not distinct from (old.kind, old.design_id, old.parent_id, old.material_id, old.size_mm)
        """,
    ),
    db.step(
      "add_condition",
      """
        alter table piece add column condition text not null default 'intact'
          constraint known_condition check (condition in ('intact', 'damaged', 'lost'))
        """,
    ),
    db.step(
      "add_altered",
      """
        alter table piece
          drop constraint known_condition,
          add constraint known_condition check (condition in ('intact', 'damaged', 'lost', 'altered'))
        """,
    ),
    db_rules.on_update(
      "alteration_is_final",
      "piece",
      "old.condition <> 'altered' or new.condition = 'altered'",
    ),
    db.step(
      "create_plan",
      """
        create table plan (
          id bigserial primary key,
          status text not null default 'proposed',
          piece_id bigint not null references piece,
          material_id bigint not null references material,
          target_mm numeric(9, 3) not null,
          tolerance_percent numeric(6, 3) not null,
          source_id bigint not null references piece,
          size_mm numeric(9, 3) not null,
          minutes bigint not null,
          proposed_by bigint not null references account,
          constraint within_tolerance
            check (abs(size_mm - target_mm) * 100 <= target_mm * tolerance_percent));
        create index plan_by_piece on plan (piece_id, id);
        create index plan_by_status on plan (status, id);
        create table plan_step (
          plan_id bigint not null references plan,
          number bigint not null check (number > 0),
          material_id bigint not null references material,
          size_mm numeric(9, 3) not null,
          primary key (plan_id, number))
        """,
    ),
    db_rules.on_insert(
      "plan_keeps_the_design",
      "plan",
      """
        (select design_id from piece where id = new.source_id)
          = (select design_id from piece where id = new.piece_id)
        """,
    ),
    db.step(
      "add_approval",
      """
        alter table plan
          add column approved_by bigint references account,
          add column approved_at timestamptz,
          add column held_id bigint references piece,
          add constraint held_while_approved check ((status = 'approved') = (held_id is not null));
        create index plan_by_held on plan (held_id);
        create unique index one_remake_at_a_time on plan (piece_id) where status = 'approved'
        """,
    ),
    db_rules.always(
      "never_overbooked",
      "piece",
      """
        (select count(*) from plan where held_id = piece.id)
          <= case when condition = 'intact' then coalesce(uses_left, 1) else 0 end
        """,
    ),
    db.step("add_made", "alter table plan_step add column made_id bigint unique references piece"),

    // A piece's size is checked once, since nothing that it rests on can change afterward.
    db_rules.on_update(
      "only_stock_changes",
      "material",
      """
        (new.id, new.name, new.makes, new.shrinkage_percent, new.minutes, new.uses)
          is not distinct from (old.id, old.name, old.makes, old.shrinkage_percent, old.minutes, old.uses)
        """,
    ),
    db_rules.on_insert(
      "size_follows_the_parent",
      "piece",
      """
        new.kind = 'sculpture' or exists (
          select 1 from piece parent, material
          where parent.id = new.parent_id and material.id = new.material_id
            and new.size_mm = round(parent.size_mm * (100 - material.shrinkage_percent) * 0.01, 3))
        """,
    ),
    db_rules.on_insert(
      "taken_from_an_intact_piece",
      "piece",
      "new.kind = 'sculpture' or (select condition from piece where id = new.parent_id) = 'intact'",
    ),
    db_rules.on_insert(
      "rework_ends_the_old_shape",
      "piece",
      """
        new.kind <> 'sculpture' or new.parent_id is null or exists (
          select 1 from piece where id = new.parent_id and kind <> 'mold' and condition = 'altered')
        """,
    ),
    db_rules.on_delete("pieces_are_kept", "piece", "false"),

    // People work from the saved steps. Each is checked against the one before it, and the last
    // against the whole plan, so that a long plan isn't read again for each of its steps.
    db_rules.on_insert(
      "plan_has_steps",
      "plan",
      "exists (select 1 from plan_step where plan_id = new.id and number = 1)",
    ),
    db_rules.on_insert(
      "plan_replaces_like_with_like",
      "plan",
      """
        (select makes = 'mold' from material where id = new.material_id)
          = (select kind = 'mold' from piece where id = new.piece_id)
        """,
    ),
    db_rules.on_insert(
      "steps_alternate",
      "plan_step",
      """
        (select makes = 'mold' from material where id = new.material_id) <> case new.number
          when 1 then (
            select piece.kind = 'mold' from plan join piece on piece.id = plan.source_id
            where plan.id = new.plan_id)
          else (
            select material.makes = 'mold'
            from plan_step prior join material on material.id = prior.material_id
            where prior.plan_id = new.plan_id and prior.number = new.number - 1)
          end
        """,
    ),
    db_rules.on_insert(
      "steps_follow_in_size",
      "plan_step",
      """
        new.size_mm = round(
          (select 100 - shrinkage_percent from material where id = new.material_id) * 0.01
            * case new.number
              when 1 then (
                select piece.size_mm from plan join piece on piece.id = plan.source_id
                where plan.id = new.plan_id)
              else (
                select size_mm from plan_step where plan_id = new.plan_id and number = new.number - 1)
              end,
          3)
        """,
    ),
    db_rules.on_insert(
      "steps_make_up_the_plan",
      "plan_step",
      """
        case when exists (select 1 from plan_step where plan_id = new.plan_id and number = new.number + 1)
        then true
        else exists (
          select 1 from plan
          where plan.id = new.plan_id and plan.material_id = new.material_id and plan.size_mm = new.size_mm
            and plan.minutes = (
              select sum(material.minutes)
              from plan_step step join material on material.id = step.material_id
              where step.plan_id = new.plan_id))
        end
        """,
    ),

    // This is dropped below. `plan_changes_only_with_its_steps` took its place, and
    // `steps_come_before_approval` now stops a step being added to an approved plan.
    db_rules.on_update(
      "plan_terms_are_final",
      "plan",
      """
        (new.piece_id, new.material_id, new.target_mm, new.tolerance_percent, new.source_id,
            new.size_mm, new.minutes, new.proposed_by)
          = (old.piece_id, old.material_id, old.target_mm, old.tolerance_percent, old.source_id,
            old.size_mm, old.minutes, old.proposed_by)
        """,
    ),

    // This is dropped below. `step_changes_only_by_a_substitute` took its place, along with
    // `changed_step_follows_in_size`, `substitute_changes_the_totals` and
    // `substitute_leaves_no_clashing_step`.
    db_rules.on_update(
      "step_terms_are_final",
      "plan_step",
      """
        (new.plan_id, new.number, new.material_id, new.size_mm)
          = (old.plan_id, old.number, old.material_id, old.size_mm)
        """,
    ),

    db_rules.on_delete("steps_are_kept", "plan_step", "false"),

    // A plan is proposed, then approved by a supervisor, and then carried out step by step.
    db_rules.on_insert(
      "plan_starts_as_a_proposal",
      "plan",
      "new.status = 'proposed' and new.approved_by is null and new.approved_at is null",
    ),

    // This is dropped below. `status_only_moves_forward` took its place, and also lets a proposal
    // be superseded.
    db_rules.on_update(
      "status_moves_forward",
      "plan",
      """
        new.status = old.status
          or (old.status = 'proposed' and new.status in ('approved', 'canceled'))
          or (old.status = 'approved' and new.status in ('completed', 'canceled', 'broken'))
        """,
    ),

    db_rules.on_update(
      "only_a_supervisor_approves",
      "plan",
      """
        case when old.status = 'proposed' and new.status = 'approved'
        then new.approved_at is not null
          and exists (select 1 from account where id = new.approved_by and role = 'supervisor')
        else (new.approved_by, new.approved_at) is not distinct from (old.approved_by, old.approved_at)
        end
        """,
    ),
    db_rules.always(
      "plan_holds_what_it_needs_next",
      "plan",
      """
        held_id is null or held_id = coalesce(
          (select made_id from plan_step where plan_id = plan.id and made_id is not null
            order by number desc limit 1),
          source_id)
        """,
    ),
    db_rules.always(
      "completed_when_all_is_made",
      "plan",
      """
        (status = 'completed')
          = (not exists (select 1 from plan_step where plan_id = plan.id and made_id is null))
        """,
    ),
    db_rules.on_update(
      "step_makes_what_it_says",
      "plan_step",
      """
        new.made_id is not distinct from old.made_id or (old.made_id is null and exists (
          select 1 from plan, piece made
          where plan.id = new.plan_id and plan.status in ('approved', 'completed')
            and made.id = new.made_id and made.material_id = new.material_id
            and made.parent_id = case new.number
              when 1 then plan.source_id
              else (
                select made_id from plan_step where plan_id = new.plan_id and number = new.number - 1)
              end))
        """,
    ),
    db_rules.on_insert("step_starts_undone", "plan_step", "new.made_id is null"),

    // The admin signs in by ADMIN_TOKEN alone, so that changing it shuts out whoever had the last.
    db.step(
      "end_admins_stored_token",
      """
        update account set token_hash = null where id = 1;
        alter table account add constraint admin_has_no_stored_token check (id <> 1 or token_hash is null)
        """,
    ),

    // Only a proposal can be approved, so none may be left when its piece has just been remade.
    db_rules.on_update(
      "completion_leaves_no_proposal",
      "plan",
      """
        old.status = 'completed' or new.status <> 'completed'
          or not exists (select 1 from plan where piece_id = new.piece_id and status = 'proposed')
        """,
    ),
    db_rules.on_update(
      "status_only_moves_forward",
      "plan",
      """
        new.status = old.status
          or (old.status = 'proposed' and new.status in ('approved', 'canceled'))
          or (old.status = 'approved' and new.status in ('completed', 'canceled', 'broken'))
          or (old.status = 'proposed' and new.status = 'superseded'
            and exists (select 1 from plan where piece_id = new.piece_id and status = 'completed'))
        """,
    ),
    db_rules.drop("status_moves_forward"),
    db.step(
      "supersede_leftover_proposals",
      """
        update plan set status = 'superseded'
        where status = 'proposed' and piece_id in (select piece_id from plan where status = 'completed')
        """,
    ),

    // Every read of a piece looks for its replacement.
    db.step(
      "index_completed_plans",
      """
        create index concurrently if not exists completed_plan_by_piece on plan (piece_id)
        where status = 'completed'
        """,
    ),

    // A clash with no `material_id` covers every material. No material has the id 0.
    db.step(
      "create_clash",
      """
        create table clash (
          id bigserial primary key,
          parent_material_id bigint not null references material,
          material_id bigint references material,
          reason text not null,
          in_force boolean not null default true);
        create unique index clash_in_force on clash (parent_material_id, coalesce(material_id, 0))
          where in_force
        """,
    ),
    db_rules.on_update(
      "a_clash_is_only_lifted",
      "clash",
      """
        not new.in_force and (new.id, new.parent_material_id, new.material_id, new.reason)
          is not distinct from (old.id, old.parent_material_id, old.material_id, old.reason)
        """,
    ),

    // An approved plan could only come by a clashing step in one of these two ways, or by a
    // substitute, below.
    db_rules.on_update(
      "approval_meets_no_clash",
      "plan",
      """
        old.status = 'approved' or new.status <> 'approved' or not exists (
          select 1 from plan_step step
          join piece source on source.id = new.source_id
          left join plan_step prior on prior.plan_id = new.id and prior.number = step.number - 1
          join clash on clash.parent_material_id = coalesce(prior.material_id, source.material_id)
          where step.plan_id = new.id and clash.in_force
            and (clash.material_id is null or clash.material_id = step.material_id))
        """,
    ),
    db_rules.on_insert(
      "clash_leaves_no_approved_step",
      "clash",
      """
        not exists (
          select 1 from plan
          join piece source on source.id = plan.source_id
          join plan_step step on step.plan_id = plan.id
          left join plan_step prior on prior.plan_id = plan.id and prior.number = step.number - 1
          where plan.status = 'approved' and step.made_id is null
            and coalesce(prior.material_id, source.material_id) = new.parent_material_id
            and (new.material_id is null or new.material_id = step.material_id))
        """,
    ),

    // A step may be recorded in a substitute material. That changes the step, the sizes after it
    // and its plan's totals, so these take the place of the rules that kept all of those final.
    db.step(
      "add_planned_material",
      """
        alter table plan_step
          add column planned_material_id bigint references material,
          add constraint substitute_was_made check (planned_material_id is null or made_id is not null)
        """,
    ),
    db_rules.on_update(
      "step_changes_only_by_a_substitute",
      "plan_step",
      """
        (new.plan_id, new.number) = (old.plan_id, old.number) and case
          when new.material_id = old.material_id
          then new.planned_material_id is not distinct from old.planned_material_id
            and (new.size_mm = old.size_mm or new.made_id is null)
          else old.made_id is null and new.planned_material_id = old.material_id
            and (select makes from material where id = new.material_id)
              = (select makes from material where id = old.material_id)
            and exists (select 1 from plan_step where plan_id = new.plan_id and number = new.number + 1)
          end
        """,
    ),
    db_rules.on_update(
      "changed_step_follows_in_size",
      "plan_step",
      """
        (new.material_id, new.size_mm) = (old.material_id, old.size_mm) or not exists (
          select 1 from plan_step step
          join material on material.id = step.material_id
          where step.plan_id = new.plan_id and step.number in (new.number, new.number + 1)
            and step.size_mm <> round(
              (100 - material.shrinkage_percent) * 0.01 * case step.number
                when 1 then (
                  select piece.size_mm from plan join piece on piece.id = plan.source_id
                  where plan.id = new.plan_id)
                else (
                  select size_mm from plan_step where plan_id = new.plan_id and number = step.number - 1)
                end,
              3))
        """,
    ),

    // Sizes only change after a substitute, so the whole plan is read just once for each of those.
    db_rules.on_update(
      "substitute_changes_the_totals",
      "plan_step",
      """
        new.material_id = old.material_id or exists (
          select 1 from plan
          where plan.id = new.plan_id
            and plan.size_mm = (
              select size_mm from plan_step where plan_id = new.plan_id order by number desc limit 1)
            and plan.minutes = (
              select sum(material.minutes)
              from plan_step step join material on material.id = step.material_id
              where step.plan_id = new.plan_id))
        """,
    ),
    db_rules.on_update(
      "substitute_leaves_no_clashing_step",
      "plan_step",
      """
        new.material_id = old.material_id or not exists (
          select 1 from plan_step later, clash
          where later.plan_id = new.plan_id and later.number = new.number + 1
            and clash.in_force and clash.parent_material_id = new.material_id
            and (clash.material_id is null or clash.material_id = later.material_id))
        """,
    ),
    db_rules.on_update(
      "plan_changes_only_with_its_steps",
      "plan",
      """
        (new.piece_id, new.material_id, new.target_mm, new.tolerance_percent, new.source_id, new.proposed_by)
          = (old.piece_id, old.material_id, old.target_mm, old.tolerance_percent, old.source_id, old.proposed_by)
        and ((new.size_mm, new.minutes) = (old.size_mm, old.minutes) or (
          old.status = 'approved'
            and new.size_mm = (
              select size_mm from plan_step where plan_id = new.id order by number desc limit 1)
            and new.minutes = (
              select sum(material.minutes)
              from plan_step step join material on material.id = step.material_id
              where step.plan_id = new.id)))
        """,
    ),

    // Until now, final totals were what stopped steps being added to an approved plan.
    db_rules.on_insert(
      "steps_come_before_approval",
      "plan_step",
      "(select approved_at is null from plan where id = new.plan_id)",
    ),
    db_rules.drop("plan_terms_are_final"),
    db_rules.drop("step_terms_are_final"),

    // A plan that was already broken has none of these.
    db.step(
      "add_breakage",
      """
        alter table plan
          add column broken_by bigint references account,
          add column broken_at timestamptz,
          add column broken_reason text
            constraint known_reason check (broken_reason in ('damaged', 'lost', 'worn', 'clash')),
          add constraint broken_after_approval check (broken_at >= approved_at),
          add constraint only_a_broken_plan_says_why
            check (status = 'broken' or num_nonnulls(broken_by, broken_at, broken_reason) = 0)
        """,
    ).block_rollback(),
    db_rules.on_update(
      "breakage_is_recorded_once",
      "plan",
      """
        case when old.status <> 'broken' and new.status = 'broken'
        then num_nulls(new.broken_by, new.broken_at, new.broken_reason) = 0
        else (new.broken_by, new.broken_at, new.broken_reason)
          is not distinct from (old.broken_by, old.broken_at, old.broken_reason)
        end
        """,
    ).block_rollback(),
  ]
}
