// The tables, and the rules that the database keeps whichever route writes to them.
import server/db
import server/db_rules
import server/idempotency_sql

pub type Migrations {}

// At startup the server runs any of these that it hasn't run before. To change a table, add a step
// at the end, and never edit one that has run.
pub Migrations is db.Schema {
  steps = [
    db.app_id("b400e8bdccb2482e"),
    idempotency_sql.create_table,
    db.step(
      "create_account",
      """
        create table account (
          id bigserial primary key,
          name text not null,
          role text not null,
          token_hash bytea unique);
        insert into account (name, role) values ('admin', 'admin')
        """,
    ),
    db.step(
      "create_program",
      """
        create table time_limit (
          applies_to text primary key,
          days integer not null check (days > 0));
        create table substitute (
          material text not null,
          substitute text not null check (substitute <> material),
          primary key (material, substitute));
        create index substitute_by_substitute on substitute (substitute)
        """,
    ),
    db.step(
      "create_product",
      """
        create table product (
          id bigserial primary key,
          trader_id bigint not null references account,
          code text not null,
          unique (trader_id, code),
          unique (trader_id, id));
        create table component (
          trader_id bigint not null,
          product_id bigint not null,
          material text not null,
          amount numeric(19, 6) not null,
          salable_waste numeric(19, 6) not null check (0 <= salable_waste and salable_waste < amount),
          primary key (trader_id, product_id, material),
          foreign key (trader_id, product_id) references product (trader_id, id))
        """,
    ),
    db.step(
      "create_declaration",
      """
        create table declaration (
          id bigserial primary key,
          trader_id bigint not null references account,
          kind text not null,
          number text not null,
          date date not null,
          is_withdrawn boolean not null default false,
          unique (trader_id, id));
        create unique index declaration_number on declaration (number, kind) where not is_withdrawn;
        create index declaration_by_number on declaration (number);
        create table amendment (
          id bigserial primary key,
          trader_id bigint not null,
          declaration_id bigint not null,
          amended_at timestamptz not null default now(),
          reason text not null,
          changed_lines bigint[] not null,
          unique (trader_id, id),
          foreign key (trader_id, declaration_id) references declaration (trader_id, id));
        create index amendment_by_declaration on amendment (declaration_id, id)
        """,
    ),
    db.step(
      "create_import_line",
      """
        create table import_line (
          id bigserial primary key,
          trader_id bigint not null,
          declaration_id bigint not null,
          line integer not null,
          imported_on date not null,
          material text not null,
          quantity numeric(19, 6) not null check (quantity > 0),
          duty numeric(15, 2) not null check (duty >= 0),
          replaced_by bigint,
          unique (trader_id, id),
          foreign key (trader_id, replaced_by) references amendment (trader_id, id),
          foreign key (trader_id, declaration_id) references declaration (trader_id, id));
        create unique index import_line_number on import_line (trader_id, declaration_id, line)
          where replaced_by is null
        """,
    ),
    db.step(
      "create_export_line",
      """
        create table export_line (
          id bigserial primary key,
          trader_id bigint not null,
          declaration_id bigint not null,
          line integer not null,
          exported_on date not null,
          product text not null,
          quantity numeric(19, 6) not null check (quantity > 0),
          replaced_by bigint,
          unique (trader_id, id),
          foreign key (trader_id, replaced_by) references amendment (trader_id, id),
          foreign key (trader_id, declaration_id) references declaration (trader_id, id),
          foreign key (trader_id, product) references product (trader_id, code));
        create unique index export_line_number on export_line (trader_id, declaration_id, line)
          where replaced_by is null;
        create index export_line_by_product on export_line (trader_id, product)
        """,
    ),
    db.step(
      "create_claim",
      """
        create table claim (
          id bigserial primary key,
          trader_id bigint not null references account,
          number bigint not null,
          prepared_at timestamptz not null default now(),
          duty numeric(19, 2) not null,
          refund numeric(19, 2) not null,
          unique (trader_id, number),
          unique (trader_id, id));
        create table claim_line (
          id bigserial primary key,
          trader_id bigint not null,
          claim_id bigint not null,
          export_line_id bigint not null,
          material text not null,
          import_line_id bigint not null,
          expires_on date not null,
          quantity numeric(19, 6) not null check (quantity > 0),
          duty numeric(15, 2) not null,
          refund numeric(15, 2) not null check (0 <= refund and refund <= duty),
          struck_by bigint,
          foreign key (trader_id, struck_by) references amendment (trader_id, id),
          foreign key (trader_id, claim_id) references claim (trader_id, id),
          foreign key (trader_id, export_line_id) references export_line (trader_id, id),
          foreign key (trader_id, import_line_id) references import_line (trader_id, id));
        create index claim_line_by_claim on claim_line (claim_id, id);
        create index claim_line_by_export on claim_line (export_line_id, material);
        create index claim_line_by_import on claim_line (import_line_id);
        create index struck_by_claim on claim_line (claim_id) where struck_by is not null;
        create index struck_by_amendment on claim_line (struck_by, claim_id)
          where struck_by is not null;
        create index import_line_by_material on import_line (trader_id, material, imported_on)
        """,
    ),

    // The matching is proved to keep these rules within one claim. Here they're checked across all
    // claims, at every commit.
    db_rules.always(
      "import_covers_its_claims",
      "import_line",
      """
        (select coalesce(sum(quantity), 0) <= import_line.quantity
          and coalesce(sum(refund), 0) <= import_line.duty
          and (import_line.replaced_by is null or count(*) = 0)
        from claim_line where import_line_id = import_line.id and struck_by is null)
        """,
    ),
    db_rules.always(
      "export_covers_its_claims",
      "export_line",
      """
        not exists (
          select 1 from claim_line
          where claim_line.export_line_id = export_line.id and claim_line.struck_by is null
          group by claim_line.material
          having export_line.replaced_by is not null
            or sum(claim_line.quantity) > export_line.quantity * (
              select coalesce(sum(component.amount), 0) from product
              join component
                on component.trader_id = product.trader_id and component.product_id = product.id
              where product.trader_id = export_line.trader_id and product.code = export_line.product
                and component.material = claim_line.material))
        """,
    ),

    // This runs once for each new line, so a sum here would take quadratic time.
    db_rules.on_insert(
      "export_is_in_time",
      "claim_line",
      """
        exists (
          select 1 from import_line, export_line
          where import_line.id = new.import_line_id and export_line.id = new.export_line_id
            and import_line.imported_on < export_line.exported_on
            and export_line.exported_on <= new.expires_on)
        """,
    ),

    // Each new claim line is worked out again from the tables. This isn't one of db_rules, which
    // would have all traders take turns, since they share the time limits and the substitutes. The
    // settings and the subquery keep it to index lookups, however stale the statistics are.
    db.step(
      "check_new_claim_lines",
      """
        create function check_new_claim_lines() returns trigger language plpgsql
          set search_path from current set enable_seqscan = off set jit = off as $$
        declare broken text;
        begin
          select min((
            select case
              when not (imported_on < exported_on and exported_on <= added.expires_on)
                then 'export_is_in_time'
              when added.expires_on is distinct from imported_on + coalesce(
                  (select days from time_limit where applies_to = import_line.material),
                  (select days from time_limit where applies_to = 'general'))
                then 'expiry_follows_time_limit'
              when import_line.material <> added.material and not exists (
                  select 1 from substitute
                  where material = added.material and substitute = import_line.material)
                then 'import_supplies_material'
              when added.duty * 100 <> div(import_line.duty * 100 * added.quantity, import_line.quantity)
                then 'duty_is_its_share'
              when added.refund * 100 is distinct from (
                  select div(added.duty * 100 * (amount - salable_waste), amount) from component
                  where trader_id = added.trader_id and material = added.material and product_id = (
                    select id from product
                    where trader_id = added.trader_id and code = export_line.product))
                then 'refund_is_duty_less_waste'
              end
            from import_line, export_line
            where import_line.id = added.import_line_id and export_line.id = added.export_line_id))
          into broken from added;

          if broken is not null then
            raise 'a new claim line would break the rule %', broken
              using errcode = '23R01', constraint = broken;
          end if;
          return null;
        end $$;
        create trigger check_new_claim_lines after insert on claim_line
          referencing new table as added execute function check_new_claim_lines()
        """,
    ),
    db_rules.drop("export_is_in_time"),

    // A claim's totals are as it was prepared, so they include the lines that have been struck.
    db_rules.always(
      "claim_adds_up",
      "claim",
      """
        (select sum(duty) = claim.duty and sum(refund) = claim.refund
        from claim_line where claim_id = claim.id)
        """,
    ),

    // Matching reads the date that's copied onto each line. A withdrawn declaration's number is
    // free again, so a line that it kept could be claimed twice.
    db_rules.always(
      "lines_follow_their_declaration",
      "declaration",
      """
        not exists (
          select 1 from import_line
          where trader_id = declaration.trader_id and declaration_id = declaration.id
            and replaced_by is null
            and (imported_on <> declaration.date or declaration.kind <> 'import'
              or declaration.is_withdrawn))
        and not exists (
          select 1 from export_line
          where trader_id = declaration.trader_id and declaration_id = declaration.id
            and replaced_by is null
            and (exported_on <> declaration.date or declaration.kind <> 'export'
              or declaration.is_withdrawn))
        """,
    ),

    // A line is checked as it's added, so it mustn't change afterward. All that may happen to one
    // is that an amendment replaces it, or strikes it for relying on a line that was replaced.
    // Unlike db_rules, these triggers don't run for each row, and an amendment may strike 100,000.
    db.step(
      "make_lines_final",
      """
        create function refuse_edit() returns trigger language plpgsql as $$
        begin
          raise 'a line of % can''t be edited or deleted', tg_table_name
            using errcode = '23R01', constraint = 'line_is_final';
        end $$;
        create trigger line_is_final before delete or update
          of id, trader_id, declaration_id, line, imported_on, material, quantity, duty
          on import_line execute function refuse_edit();
        create trigger line_is_final before delete or update
          of id, trader_id, declaration_id, line, exported_on, product, quantity
          on export_line execute function refuse_edit();
        create trigger line_is_final before delete or update
          of id, trader_id, claim_id, export_line_id, material, import_line_id, expires_on, quantity,
            duty, refund
          on claim_line execute function refuse_edit();

        create function check_struck_lines() returns trigger language plpgsql
          set search_path from current set enable_seqscan = off set jit = off as $$
        begin
          if exists (
            select 1 from struck
            where (struck_by = least(
              (select replaced_by from import_line where id = struck.import_line_id),
              (select replaced_by from export_line where id = struck.export_line_id))) is not true
          ) then
            raise 'a claim line is struck by the first amendment to replace a line that it relied on'
              using errcode = '23R01', constraint = 'strike_follows_amendment';
          end if;
          return null;
        end $$;
        create trigger check_struck_lines after update on claim_line
          referencing new table as struck execute function check_struck_lines()
        """,
    ),

    // Postgres may check a foreign key by any index that starts with trader_id, and so go through
    // all of a trader's lines. With a `where`, an index only serves the statements that it's for.
    db.step(
      "index_current_imports",
      """
        create index concurrently if not exists current_import_by_material
          on import_line (trader_id, material, imported_on) where replaced_by is null
        """,
    ),
    db.step("drop_import_index", "drop index concurrently if exists import_line_by_material"),
    db.step(
      "index_exported_products",
      """
        create index concurrently if not exists export_by_product
          on export_line (trader_id, product) where product is not null
        """,
    ),
    db.step("drop_export_index", "drop index concurrently if exists export_line_by_product"),

    // It's null in what an older build saved, or saves while it's still serving.
    db.step("add_amended_by", "alter table amendment add column amended_by bigint"),

    // A withdrawn declaration has no lines, so such an amendment can't restate anything.
    db_rules.on_insert(
      "staff_only_withdraw",
      "amendment",
      """
        coalesce(new.amended_by, new.trader_id) = new.trader_id or (
          new.reason <> ''
          and exists (select 1 from account where id = new.amended_by and role in ('officer', 'admin'))
          and exists (select 1 from declaration where id = new.declaration_id and is_withdrawn))
        """,
    ),
    db_rules.on_update("amendment_is_final", "amendment", "false"),

    // `approved_after` is the trader's last amendment before the approval, if they had one. Their
    // amendments' ids are drawn under their lock, and so are in order, which the times needn't be.
    db.step(
      "add_approvals",
      """
        alter table claim
          add column status text not null default 'pending',
          add column decided_by bigint,
          add column decided_at timestamptz,
          add column approved_after bigint,
          add column paid numeric(19, 2) not null default 0,
          add foreign key (trader_id, approved_after) references amendment (trader_id, id)
        """,
    ),
    db.step(
      "index_claim_status",
      "create index concurrently if not exists claim_by_status on claim (status, id)",
    ),
    db.step(
      "add_set_off",
      "alter table claim add column set_off numeric(19, 2) not null default 0",
    ),
    db.step(
      "create_repayment",
      """
        create table repayment (
          id bigserial primary key,
          trader_id bigint not null references account,
          amount numeric(19, 2) not null check (amount > 0),
          reference text not null,
          recorded_by bigint not null,
          recorded_at timestamptz not null default now());
        create index repayment_by_trader on repayment (trader_id, id)
        """,
    ),
    db.step("add_rejection_reason", "alter table claim add column rejection_reason text"),

    // A rejection releases the lines of its claim that haven't been struck. An older build would go
    // on counting those, and show the claim's refund as due, so it mustn't start.
    db.step(
      "add_is_released",
      "alter table claim_line add column is_released boolean not null default false",
    ).block_rollback(),

    // These are the first two rules again, leaving out the lines that were released.
    db_rules.always(
      "import_covers_standing_claims",
      "import_line",
      """
        (select coalesce(sum(quantity), 0) <= import_line.quantity
          and coalesce(sum(refund), 0) <= import_line.duty
          and (import_line.replaced_by is null or count(*) = 0)
        from claim_line
        where import_line_id = import_line.id and struck_by is null and not is_released)
        """,
    ),
    db_rules.drop("import_covers_its_claims"),
    db_rules.always(
      "export_covers_standing_claims",
      "export_line",
      """
        not exists (
          select 1 from claim_line
          where claim_line.export_line_id = export_line.id and claim_line.struck_by is null
            and not claim_line.is_released
          group by claim_line.material
          having export_line.replaced_by is not null
            or sum(claim_line.quantity) > export_line.quantity * (
              select coalesce(sum(component.amount), 0) from product
              join component
                on component.trader_id = product.trader_id and component.product_id = product.id
              where product.trader_id = export_line.trader_id and product.code = export_line.product
                and component.material = claim_line.material))
        """,
    ),
    db_rules.drop("export_covers_its_claims"),

    // A line may now be released in place of being struck, while all that it relied on still holds.
    db.step(
      "let_lines_be_released",
      """
        create or replace function check_struck_lines() returns trigger language plpgsql
          set search_path from current set enable_seqscan = off set jit = off as $$
        begin
          if exists (
            select 1 from struck
            where is_released = (struck_by is not null) or struck_by is distinct from least(
              (select replaced_by from import_line where id = struck.import_line_id),
              (select replaced_by from export_line where id = struck.export_line_id))
          ) then
            raise 'a claim line is struck by the first amendment to replace a line that it relied on'
              using errcode = '23R01', constraint = 'strike_follows_amendment';
          end if;
          return null;
        end $$
        """,
    ),

    db_rules.on_insert("claim_starts_pending", "claim", "new.status = 'pending'"),
    db_rules.on_update("decision_is_final", "claim", "old.status = 'pending'"),
    db_rules.always(
      "only_approved_is_paid",
      "claim",
      "set_off >= 0 and paid >= 0 and (status = 'approved' or set_off + paid = 0)",
    ),
    db_rules.on_update("repayment_is_final", "repayment", "false"),
    db_rules.on_delete("repayment_is_kept", "repayment", "false"),

    // The debt is worked out here from the strikes, and in balances.stet from what was paid. Only
    // an approval or a repayment lowers it, so only those are checked, under their trader's lock.
    // As db_rules, these would run for each line of a claim, and have all traders take turns.
    db.step(
      "check_settlements",
      """
        create function debt_of(trader bigint) returns numeric language sql
          set search_path from current set enable_seqscan = off set jit = off as $$
          select coalesce(sum((
              select coalesce(sum(refund) filter (where struck_by > coalesce(approved_after, 0)), 0)
              from claim_line where claim_id = claim.id and struck_by is not null) - set_off), 0)
            - (select coalesce(sum(amount), 0) from repayment where trader_id = trader)
          from claim where trader_id = trader and status = 'approved'
          $$;

        create function check_decision() returns trigger language plpgsql
          set search_path from current set enable_seqscan = off set jit = off as $$
        declare broken text;
        begin
          if new.decided_at is null or not exists (
            select 1 from account where id = new.decided_by and role in ('officer', 'admin')
          ) then
            broken = 'officer_decides';
          elsif new.status = 'approved' then
            select case
              when new.approved_after is distinct from (
                  select max(id) from amendment where trader_id = new.trader_id)
                then 'approval_follows_amendments'
              when new.set_off + new.paid <> new.refund - (
                  select coalesce(sum(refund), 0) from claim_line
                  where claim_id = new.id and struck_by is not null)
                then 'approval_is_its_refund'
              when debt < 0 then 'debt_is_not_negative'
              when debt > 0 and new.paid > 0 then 'debt_is_settled_first'
              end
            into broken from debt_of(new.trader_id) debt;
          elsif new.status <> 'rejected' or coalesce(new.rejection_reason, '') = '' then
            broken = 'rejection_has_reason';
          elsif exists (
            select 1 from claim_line where claim_id = new.id and struck_by is null and not is_released
          ) then
            broken = 'rejection_releases_lines';
          end if;

          if broken is not null then
            raise 'a decision would break the rule %', broken
              using errcode = '23R01', constraint = broken;
          end if;
          return null;
        end $$;
        create constraint trigger check_decision after update on claim initially deferred
          for each row when (new.status <> 'pending') execute function check_decision();

        create function check_repayment() returns trigger language plpgsql
          set search_path from current as $$
        declare
          broken text = case
            when not exists (
                select 1 from account where id = new.recorded_by and role in ('officer', 'admin'))
              then 'officer_records_repayment'
            when debt_of(new.trader_id) < 0 then 'debt_is_not_negative'
            end;
        begin
          if broken is not null then
            raise 'a repayment would break the rule %', broken
              using errcode = '23R01', constraint = broken;
          end if;
          return null;
        end $$;
        create trigger check_repayment after insert on repayment
          for each row execute function check_repayment()
        """,
    ),

    // A released line's units can be claimed again, so only a rejected claim may have one.
    db.step(
      "check_released_lines",
      """
        create function check_released_lines() returns trigger language plpgsql
          set search_path from current set enable_seqscan = off set jit = off as $$
        begin
          if exists (
            select 1 from (select distinct claim_id, is_released from written offset 0) line
            where is_released <> (select status = 'rejected' from claim where id = claim_id)
          ) then
            raise 'a line is released if its claim is rejected, and only then'
              using errcode = '23R01', constraint = 'rejection_releases_lines';
          end if;
          return null;
        end $$;
        create trigger check_released_on_insert after insert on claim_line
          referencing new table as written execute function check_released_lines();
        create trigger check_released_on_update after update on claim_line
          referencing new table as written execute function check_released_lines()
        """,
    ),

    // A new line's duty is now its share to the nearest cent. It may be less only if one more cent
    // would add to its refund, and the refunds up to it have taken all of its import line's duty.
    // That's summed for each import line's first such line alone, or it would take quadratic time.
    // An older build rounds down, and so would have its claims refused.
    db.step(
      "round_duty_to_nearest",
      """
        create or replace function check_new_claim_lines() returns trigger language plpgsql
          set search_path from current set enable_seqscan = off set jit = off as $$
        declare broken text;
        begin
          with checked as (
            select import_line_id, min(fault) as fault, min(paid) as paid,
              min(added.id) filter (where added.duty * 100 < nearest) as first_cut
            from added cross join lateral (
              select import_line.duty as paid, nearest, case
                when not (imported_on < exported_on and exported_on <= added.expires_on)
                  then 'export_is_in_time'
                when added.expires_on is distinct from imported_on + coalesce(
                    (select days from time_limit where applies_to = import_line.material),
                    (select days from time_limit where applies_to = 'general'))
                  then 'expiry_follows_time_limit'
                when import_line.material <> added.material and not exists (
                    select 1 from substitute
                    where material = added.material and substitute = import_line.material)
                  then 'import_supplies_material'
                when added.duty * 100 > nearest then 'duty_is_its_share'
                when added.refund * 100 is distinct from div(added.duty * 100 * kept, amount)
                  then 'refund_is_duty_less_waste'
                when added.duty * 100 < nearest
                    and added.refund * 100 = div((added.duty * 100 + 1) * kept, amount)
                  then 'duty_is_its_share'
                end as fault
              from import_line
              cross join div(import_line.duty * 200 * added.quantity + import_line.quantity,
                2 * import_line.quantity) nearest
              cross join export_line
              left join lateral (
                select amount, amount - salable_waste as kept from component
                where trader_id = added.trader_id and material = added.material and product_id = (
                  select id from product
                  where trader_id = added.trader_id and code = export_line.product)
                offset 0) usage on true
              where import_line.id = added.import_line_id and export_line.id = added.export_line_id
              offset 0) line
            group by import_line_id)
          select min(coalesce(fault, case
            when first_cut is not null and paid > (
                select sum(refund) filter (where id <= first_cut) from claim_line
                where import_line_id = checked.import_line_id and struck_by is null and not is_released)
              then 'duty_is_its_share'
            end))
          into broken from checked;

          if broken is not null then
            raise 'a new claim line would break the rule %', broken
              using errcode = '23R01', constraint = broken;
          end if;
          return null;
        end $$
        """,
    ).block_rollback(),

    // Only ADMIN_TOKEN signs in as the first admin, so that changing it ends every way in.
    db.step(
      "first_admin_has_no_token",
      """
        lock table account;
        update account set token_hash = null where id = 1;
        alter table account add constraint first_admin_has_no_token check (id <> 1 or token_hash is null)
        """,
    ),

    // If most rows share a value, Postgres expects as many for every value, and reads the whole
    // table for each. So it's told to expect one. It's also told that one trader may have all the
    // products, or it might go through a trader's to find one. That applies from a table's next
    // analysis, which mustn't be while it's empty, or Postgres would plan for that.
    db.step(
      "expect_few_claims_per_line",
      """
        alter table claim_line
          alter import_line_id set (n_distinct = -1), alter export_line_id set (n_distinct = -1);
        do $$ begin if exists (select 1 from claim_line) then analyze claim_line; end if; end $$
        """,
    ),
    db.step(
      "expect_many_products_per_trader",
      """
        alter table product alter trader_id set (n_distinct = 1), alter code set (n_distinct = -1);
        alter table component alter trader_id set (n_distinct = 1), alter product_id set (n_distinct = -1);
        do $$ begin if exists (select 1 from product) then analyze product, component; end if; end $$
        """,
    ),

    // While the statistics know of no strikes, struck_by_claim looks empty, and Postgres would read
    // all of it for each amendment. Put this way, a search by amendment can only use its own index.
    db.step(
      "index_strikes_apart",
      """
        create index concurrently if not exists struck_in_amendment
          on claim_line (coalesce(struck_by, 0), claim_id) where coalesce(struck_by, 0) > 0
        """,
    ),
    db.step("drop_strike_index", "drop index concurrently if exists struck_by_amendment"),
  ]
}
