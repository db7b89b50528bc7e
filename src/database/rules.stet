// The rules that are in force, which the database keeps whichever route writes to it. The simplest
// are constraints in tables.stet. Each of these is a step that has run, so it can't be edited.
part of database

// ## Claims' lines

// Matching is proved to keep this rule and the next within one claim. Here they're checked across
// all claims, at every commit. A line stands unless it has been struck or released.
const import_covers_standing_claims = db_rules.always(
  "import_covers_standing_claims",
  "import_line",
  """
    (select coalesce(sum(quantity), 0) <= import_line.quantity
      and coalesce(sum(refund), 0) <= import_line.duty
      and (import_line.replaced_by is null or count(*) = 0)
    from claim_line
    where import_line_id = import_line.id and struck_by is null and not is_released)
    """,
)

const export_covers_standing_claims = db_rules.always(
  "export_covers_standing_claims",
  "export_line",
  """
    not exists (
      select 1 from claim_line
      where claim_line.export_line_id = export_line.id and claim_line.struck_by is null
        and not claim_line.is_released
      group by claim_line.material
      having export_line.replaced_by is not null
        or sum(claim_line.quantity) > export_line.quantity * (
          select coalesce(sum(component.amount), 0) from product
          join component
            on component.trader_id = product.trader_id and component.product_id = product.id
          where product.trader_id = export_line.trader_id and product.code = export_line.product
            and component.material = claim_line.material))
    """,
)

// This is today's check_new_claim_lines, which runs after each insert into claim_line, on the
// `added` rows. It works each of them out again from the tables. It isn't one of db_rules, which
// would have all traders take turns, since they share the time limits and the substitutes. The
// settings and the subqueries keep it to index lookups, however stale the statistics are.
//
// A line's duty is its share to the nearest cent. It may be less only if one more cent would add to
// its refund, and the refunds up to it have taken all of its import line's duty. That's summed for
// each import line's first such line alone, or it would take quadratic time. A build from before
// this step rounds down, and so would have its claims refused.
pub const round_duty_to_nearest = db.step(
  "round_duty_to_nearest",
  """
    create or replace function check_new_claim_lines() returns trigger language plpgsql
      set search_path from current set enable_seqscan = off set jit = off as $$
    declare broken text;
    begin
      with checked as (
        select import_line_id, min(fault) as fault, min(paid) as paid,
          min(added.id) filter (where added.duty * 100 < nearest) as first_cut
        from added cross join lateral (
          select import_line.duty as paid, nearest, case
            when not (imported_on < exported_on and exported_on <= added.expires_on)
              then 'export_is_in_time'
            when added.expires_on is distinct from imported_on + coalesce(
                (select days from time_limit where applies_to = import_line.material),
                (select days from time_limit where applies_to = 'general'))
              then 'expiry_follows_time_limit'
            when import_line.material <> added.material and not exists (
                select 1 from substitute
                where material = added.material and substitute = import_line.material)
              then 'import_supplies_material'
            when added.duty * 100 > nearest then 'duty_is_its_share'
            when added.refund * 100 is distinct from div(added.duty * 100 * kept, amount)
              then 'refund_is_duty_less_waste'
            when added.duty * 100 < nearest
                and added.refund * 100 = div((added.duty * 100 + 1) * kept, amount)
              then 'duty_is_its_share'
            end as fault
          from import_line
          cross join div(import_line.duty * 200 * added.quantity + import_line.quantity,
            2 * import_line.quantity) nearest
          cross join export_line
          left join lateral (
            select amount, amount - salable_waste as kept from component
            where trader_id = added.trader_id and material = added.material and product_id = (
              select id from product
              where trader_id = added.trader_id and code = export_line.product)
            offset 0) usage on true
          where import_line.id = added.import_line_id and export_line.id = added.export_line_id
          offset 0) line
        group by import_line_id)
      select min(coalesce(fault, case
        when first_cut is not null and paid > (
            select sum(refund) filter (where id <= first_cut) from claim_line
            where import_line_id = checked.import_line_id and struck_by is null and not is_released)
          then 'duty_is_its_share'
        end))
      into broken from checked;

      if broken is not null then
        raise 'a new claim line would break the rule %', broken
          using errcode = '23R01', constraint = broken;
      end if;
      return null;
    end $$
    """,
).block_rollback()

// A claim's totals are as it was prepared, so they include the lines that have been struck.
const claim_adds_up = db_rules.always(
  "claim_adds_up",
  "claim",
  """
    (select sum(duty) = claim.duty and sum(refund) = claim.refund
    from claim_line where claim_id = claim.id)
    """,
)

// ## Declarations and amendments

// Matching reads the date that's copied onto each line. A withdrawn declaration's number is free
// again, so a line that it kept could be claimed twice.
const lines_follow_their_declaration = db_rules.always(
  "lines_follow_their_declaration",
  "declaration",
  """
    not exists (
      select 1 from import_line
      where trader_id = declaration.trader_id and declaration_id = declaration.id
        and replaced_by is null
        and (imported_on <> declaration.date or declaration.kind <> 'import'
          or declaration.is_withdrawn))
    and not exists (
      select 1 from export_line
      where trader_id = declaration.trader_id and declaration_id = declaration.id
        and replaced_by is null
        and (exported_on <> declaration.date or declaration.kind <> 'export'
          or declaration.is_withdrawn))
    """,
)

// This is today's check_struck_lines, which runs after each update of claim_line, on the `struck`
// rows. A line is either struck by the first amendment to replace a line that it relied on, or
// released while all that it relied on still holds.
const let_lines_be_released = db.step(
  "let_lines_be_released",
  """
    create or replace function check_struck_lines() returns trigger language plpgsql
      set search_path from current set enable_seqscan = off set jit = off as $$
    begin
      if exists (
        select 1 from struck
        where is_released = (struck_by is not null) or struck_by is distinct from least(
          (select replaced_by from import_line where id = struck.import_line_id),
          (select replaced_by from export_line where id = struck.export_line_id))
      ) then
        raise 'a claim line is struck by the first amendment to replace a line that it relied on'
          using errcode = '23R01', constraint = 'strike_follows_amendment';
      end if;
      return null;
    end $$
    """,
)

// A line is checked as it's added, so it mustn't change afterward. All that may happen to one is
// that it's replaced, struck or released. Unlike db_rules, these triggers don't run for each row,
// and an amendment may strike 100,000.
//
// All of this step's triggers are in force, but its check_struck_lines isn't. The one above
// replaced it.
const make_lines_final = db.step(
  "make_lines_final",
  """
    create function refuse_edit() returns trigger language plpgsql as $$
    begin
      raise 'a line of % can''t be edited or deleted', tg_table_name
        using errcode = '23R01', constraint = 'line_is_final';
    end $$;
    create trigger line_is_final before delete or update
      of id, trader_id, declaration_id, line, imported_on, material, quantity, duty
      on import_line execute function refuse_edit();
    create trigger line_is_final before delete or update
      of id, trader_id, declaration_id, line, exported_on, product, quantity
      on export_line execute function refuse_edit();
    create trigger line_is_final before delete or update
      of id, trader_id, claim_id, export_line_id, material, import_line_id, expires_on, quantity,
        duty, refund
      on claim_line execute function refuse_edit();

    create function check_struck_lines() returns trigger language plpgsql
      set search_path from current set enable_seqscan = off set jit = off as $$
    begin
      if exists (
        select 1 from struck
        where (struck_by = least(
          (select replaced_by from import_line where id = struck.import_line_id),
          (select replaced_by from export_line where id = struck.export_line_id))) is not true
      ) then
        raise 'a claim line is struck by the first amendment to replace a line that it relied on'
          using errcode = '23R01', constraint = 'strike_follows_amendment';
      end if;
      return null;
    end $$;
    create trigger check_struck_lines after update on claim_line
      referencing new table as struck execute function check_struck_lines()
    """,
)

// A withdrawn declaration has no lines, so such an amendment can't restate anything.
const staff_only_withdraw = db_rules.on_insert(
  "staff_only_withdraw",
  "amendment",
  """
    coalesce(new.amended_by, new.trader_id) = new.trader_id or (
      new.reason <> ''
      and exists (select 1 from account where id = new.amended_by and role in ('officer', 'admin'))
      and exists (select 1 from declaration where id = new.declaration_id and is_withdrawn))
    """,
)

const amendment_is_final = db_rules.on_update("amendment_is_final", "amendment", "false")

// ## Decisions and repayments

const claim_starts_pending =
  db_rules.on_insert("claim_starts_pending", "claim", "new.status = 'pending'")

const decision_is_final = db_rules.on_update("decision_is_final", "claim", "old.status = 'pending'")

const only_approved_is_paid = db_rules.always(
  "only_approved_is_paid",
  "claim",
  "set_off >= 0 and paid >= 0 and (status = 'approved' or set_off + paid = 0)",
)

const repayment_is_final = db_rules.on_update("repayment_is_final", "repayment", "false")

const repayment_is_kept = db_rules.on_delete("repayment_is_kept", "repayment", "false")

// The debt is worked out here from the strikes, and in balances.stet from what was paid. Only an
// approval or a repayment lowers it, so only those are checked, under their trader's lock. As
// db_rules, these would run for each line of a claim, and have all traders take turns.
const check_settlements = db.step(
  "check_settlements",
  """
    create function debt_of(trader bigint) returns numeric language sql
      set search_path from current set enable_seqscan = off set jit = off as $$
      select coalesce(sum((
          select coalesce(sum(refund) filter (where struck_by > coalesce(approved_after, 0)), 0)
          from claim_line where claim_id = claim.id and struck_by is not null) - set_off), 0)
        - (select coalesce(sum(amount), 0) from repayment where trader_id = trader)
      from claim where trader_id = trader and status = 'approved'
      $$;

    create function check_decision() returns trigger language plpgsql
      set search_path from current set enable_seqscan = off set jit = off as $$
    declare broken text;
    begin
      if new.decided_at is null or not exists (
        select 1 from account where id = new.decided_by and role in ('officer', 'admin')
      ) then
        broken = 'officer_decides';
      elsif new.status = 'approved' then
        select case
          when new.approved_after is distinct from (
              select max(id) from amendment where trader_id = new.trader_id)
            then 'approval_follows_amendments'
          when new.set_off + new.paid <> new.refund - (
              select coalesce(sum(refund), 0) from claim_line
              where claim_id = new.id and struck_by is not null)
            then 'approval_is_its_refund'
          when debt < 0 then 'debt_is_not_negative'
          when debt > 0 and new.paid > 0 then 'debt_is_settled_first'
          end
        into broken from debt_of(new.trader_id) debt;
      elsif new.status <> 'rejected' or coalesce(new.rejection_reason, '') = '' then
        broken = 'rejection_has_reason';
      elsif exists (
        select 1 from claim_line where claim_id = new.id and struck_by is null and not is_released
      ) then
        broken = 'rejection_releases_lines';
      end if;

      if broken is not null then
        raise 'a decision would break the rule %', broken
          using errcode = '23R01', constraint = broken;
      end if;
      return null;
    end $$;
    create constraint trigger check_decision after update on claim initially deferred
      for each row when (new.status <> 'pending') execute function check_decision();

    create function check_repayment() returns trigger language plpgsql
      set search_path from current as $$
    declare
      broken text = case
        when not exists (
            select 1 from account where id = new.recorded_by and role in ('officer', 'admin'))
          then 'officer_records_repayment'
        when debt_of(new.trader_id) < 0 then 'debt_is_not_negative'
        end;
    begin
      if broken is not null then
        raise 'a repayment would break the rule %', broken
          using errcode = '23R01', constraint = broken;
      end if;
      return null;
    end $$;
    create trigger check_repayment after insert on repayment
      for each row execute function check_repayment()
    """,
)

// A released line's units can be claimed again, so only a rejected claim may have one.
const check_released_lines = db.step(
  "check_released_lines",
  """
    create function check_released_lines() returns trigger language plpgsql
      set search_path from current set enable_seqscan = off set jit = off as $$
    begin
      if exists (
        select 1 from (select distinct claim_id, is_released from written offset 0) line
        where is_released <> (select status = 'rejected' from claim where id = claim_id)
      ) then
        raise 'a line is released if its claim is rejected, and only then'
          using errcode = '23R01', constraint = 'rejection_releases_lines';
      end if;
      return null;
    end $$;
    create trigger check_released_on_insert after insert on claim_line
      referencing new table as written execute function check_released_lines();
    create trigger check_released_on_update after update on claim_line
      referencing new table as written execute function check_released_lines()
    """,
)

// ## Accounts

// Only ADMIN_TOKEN signs in as the first admin, so that changing it ends every way in.
pub const first_admin_has_no_token = db.step(
  "first_admin_has_no_token",
  """
    lock table account;
    update account set token_hash = null where id = 1;
    alter table account add constraint first_admin_has_no_token check (id <> 1 or token_hash is null)
    """,
)
