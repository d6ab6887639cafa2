// The tables, and the rules that the database keeps whichever route writes to them.
import server/db
import server/idempotency_sql

pub type Migrations {}

// At startup the server runs any of these that it hasn't run before. To change a table, add a step
// at the end, and never edit one that has run.
pub Migrations is db.Schema {
  steps = [
    // Another app has another id, so neither starts on the other's database. Only change it if you
    // copy this project to begin a new app.
    db.app_id("9ba070f13579ef87"),
    idempotency_sql.create_table,
    db.step(
      "create_account",
      """
        create table account (
          id bigserial primary key,
          name text not null,
          role text not null,
          token_hash bytea unique);
        insert into account (name, role) values ('admin', 'supervisor')
        """,
    ),
    db.step(
      "create_material",
      """
        create table material (
          id bigserial primary key,
          name text not null,
          makes text not null check (makes in ('mold', 'cast')),
          shrinkage_percent numeric(6, 3) not null,
          minutes bigint not null check (minutes > 0),
          uses bigint check (uses > 0),
          in_stock boolean not null default true,
          constraint only_molds_wear check ((makes = 'mold') = (uses is not null)));
        create unique index material_in_stock_by_name on material (name, makes) where in_stock
        """,
    ),
  ]
}
