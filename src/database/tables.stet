// The tables, with the columns, indexes and statistics that were added to them later. Each of these
// is a step that has run, so it can't be edited.
part of database

// ## Tables

const create_account = db.step(
  "create_account",
  """
    create table account (
      id bigserial primary key,
      name text not null,
      role text not null,
      token_hash bytea unique);
    insert into account (name, role) values ('admin', 'admin')
    """,
)

const create_program = db.step(
  "create_program",
  """
    create table time_limit (
      applies_to text primary key,
      days integer not null check (days > 0));
    create table substitute (
      material text not null,
      substitute text not null check (substitute <> material),
      primary key (material, substitute));
    create index substitute_by_substitute on substitute (substitute)
    """,
)

const create_product = db.step(
  "create_product",
  """
    create table product (
      id bigserial primary key,
      trader_id bigint not null references account,
      code text not null,
      unique (trader_id, code),
      unique (trader_id, id));
    create table component (
      trader_id bigint not null,
      product_id bigint not null,
      material text not null,
      amount numeric(19, 6) not null,
      salable_waste numeric(19, 6) not null check (0 <= salable_waste and salable_waste < amount),
      primary key (trader_id, product_id, material),
      foreign key (trader_id, product_id) references product (trader_id, id))
    """,
)

const create_declaration = db.step(
  "create_declaration",
  """
    create table declaration (
      id bigserial primary key,
      trader_id bigint not null references account,
      kind text not null,
      number text not null,
      date date not null,
      is_withdrawn boolean not null default false,
      unique (trader_id, id));
    create unique index declaration_number on declaration (number, kind) where not is_withdrawn;
    create index declaration_by_number on declaration (number);
    create table amendment (
      id bigserial primary key,
      trader_id bigint not null,
      declaration_id bigint not null,
      amended_at timestamptz not null default now(),
      reason text not null,
      changed_lines bigint[] not null,
      unique (trader_id, id),
      foreign key (trader_id, declaration_id) references declaration (trader_id, id));
    create index amendment_by_declaration on amendment (declaration_id, id)
    """,
)

const create_import_line = db.step(
  "create_import_line",
  """
    create table import_line (
      id bigserial primary key,
      trader_id bigint not null,
      declaration_id bigint not null,
      line integer not null,
      imported_on date not null,
      material text not null,
      quantity numeric(19, 6) not null check (quantity > 0),
      duty numeric(15, 2) not null check (duty >= 0),
      replaced_by bigint,
      unique (trader_id, id),
      foreign key (trader_id, replaced_by) references amendment (trader_id, id),
      foreign key (trader_id, declaration_id) references declaration (trader_id, id));
    create unique index import_line_number on import_line (trader_id, declaration_id, line)
      where replaced_by is null
    """,
)

const create_export_line = db.step(
  "create_export_line",
  """
    create table export_line (
      id bigserial primary key,
      trader_id bigint not null,
      declaration_id bigint not null,
      line integer not null,
      exported_on date not null,
      product text not null,
      quantity numeric(19, 6) not null check (quantity > 0),
      replaced_by bigint,
      unique (trader_id, id),
      foreign key (trader_id, replaced_by) references amendment (trader_id, id),
      foreign key (trader_id, declaration_id) references declaration (trader_id, id),
      foreign key (trader_id, product) references product (trader_id, code));
    create unique index export_line_number on export_line (trader_id, declaration_id, line)
      where replaced_by is null;
    create index export_line_by_product on export_line (trader_id, product)
    """,
)

const create_claim = db.step(
  "create_claim",
  """
    create table claim (
      id bigserial primary key,
      trader_id bigint not null references account,
      number bigint not null,
      prepared_at timestamptz not null default now(),
      duty numeric(19, 2) not null,
      refund numeric(19, 2) not null,
      unique (trader_id, number),
      unique (trader_id, id));
    create table claim_line (
      id bigserial primary key,
      trader_id bigint not null,
      claim_id bigint not null,
      export_line_id bigint not null,
      material text not null,
      import_line_id bigint not null,
      expires_on date not null,
      quantity numeric(19, 6) not null check (quantity > 0),
      duty numeric(15, 2) not null,
      refund numeric(15, 2) not null check (0 <= refund and refund <= duty),
      struck_by bigint,
      foreign key (trader_id, struck_by) references amendment (trader_id, id),
      foreign key (trader_id, claim_id) references claim (trader_id, id),
      foreign key (trader_id, export_line_id) references export_line (trader_id, id),
      foreign key (trader_id, import_line_id) references import_line (trader_id, id));
    create index claim_line_by_claim on claim_line (claim_id, id);
    create index claim_line_by_export on claim_line (export_line_id, material);
    create index claim_line_by_import on claim_line (import_line_id);
    create index struck_by_claim on claim_line (claim_id) where struck_by is not null;
    create index struck_by_amendment on claim_line (struck_by, claim_id)
      where struck_by is not null;
    create index import_line_by_material on import_line (trader_id, material, imported_on)
    """,
)

const create_repayment = db.step(
  "create_repayment",
  """
    create table repayment (
      id bigserial primary key,
      trader_id bigint not null references account,
      amount numeric(19, 2) not null check (amount > 0),
      reference text not null,
      recorded_by bigint not null,
      recorded_at timestamptz not null default now());
    create index repayment_by_trader on repayment (trader_id, id)
    """,
)

// ## Later columns

// It's null in what an older build saved, or saves while it's still serving.
pub const add_amended_by =
  db.step("add_amended_by", "alter table amendment add column amended_by bigint")

// `approved_after` is the trader's last amendment before the approval, if they had one. Their
// amendments' ids are drawn under their lock, and so are in order, which the times needn't be.
pub const add_approvals = db.step(
  "add_approvals",
  """
    alter table claim
      add column status text not null default 'pending',
      add column decided_by bigint,
      add column decided_at timestamptz,
      add column approved_after bigint,
      add column paid numeric(19, 2) not null default 0,
      add foreign key (trader_id, approved_after) references amendment (trader_id, id)
    """,
)

const add_set_off =
  db.step("add_set_off", "alter table claim add column set_off numeric(19, 2) not null default 0")

const add_rejection_reason =
  db.step("add_rejection_reason", "alter table claim add column rejection_reason text")

// A rejection releases the lines of its claim that haven't been struck. An older build would go on
// counting those, and show the claim's refund as due, so it mustn't start.
const add_is_released = db.step(
  "add_is_released",
  "alter table claim_line add column is_released boolean not null default false",
).block_rollback()

// ## Later indexes

// Postgres may check a foreign key by any index that starts with trader_id, and so go through all
// of a trader's lines. With a `where`, an index only serves the statements that it's for.
const index_current_imports = db.step(
  "index_current_imports",
  """
    create index concurrently if not exists current_import_by_material
      on import_line (trader_id, material, imported_on) where replaced_by is null
    """,
)

const drop_import_index =
  db.step("drop_import_index", "drop index concurrently if exists import_line_by_material")

const index_exported_products = db.step(
  "index_exported_products",
  """
    create index concurrently if not exists export_by_product
      on export_line (trader_id, product) where product is not null
    """,
)

const drop_export_index =
  db.step("drop_export_index", "drop index concurrently if exists export_line_by_product")

const index_claim_status = db.step(
  "index_claim_status",
  "create index concurrently if not exists claim_by_status on claim (status, id)",
)

// While the statistics know of no strikes, struck_by_claim looks empty, and Postgres would read all
// of it for each amendment. Put this way, a search by amendment can only use its own index.
const index_strikes_apart = db.step(
  "index_strikes_apart",
  """
    create index concurrently if not exists struck_in_amendment
      on claim_line (coalesce(struck_by, 0), claim_id) where coalesce(struck_by, 0) > 0
    """,
)

const drop_strike_index =
  db.step("drop_strike_index", "drop index concurrently if exists struck_by_amendment")

// ## Statistics

// If most rows share a value, Postgres expects as many for every value, and reads the whole table
// for each. So it's told to expect one. It's also told that one trader may have all the products,
// or it might go through a trader's to find one. That applies from a table's next analysis, which
// mustn't be while it's empty, or Postgres would plan for that.
const expect_few_claims_per_line = db.step(
  "expect_few_claims_per_line",
  """
    alter table claim_line
      alter import_line_id set (n_distinct = -1), alter export_line_id set (n_distinct = -1);
    do $$ begin if exists (select 1 from claim_line) then analyze claim_line; end if; end $$
    """,
)

const expect_many_products_per_trader = db.step(
  "expect_many_products_per_trader",
  """
    alter table product alter trader_id set (n_distinct = 1), alter code set (n_distinct = -1);
    alter table component alter trader_id set (n_distinct = 1), alter product_id set (n_distinct = -1);
    do $$ begin if exists (select 1 from product) then analyze product, component; end if; end $$
    """,
)
