// Rules that are no longer in force. They're kept because a new database still runs every step.
// Today's are in rules.stet.
part of database

// ## Dropped

// These two counted the lines that a rejection had released. import_covers_standing_claims and
// export_covers_standing_claims took their place.
const import_covers_its_claims = db_rules.always(
  "import_covers_its_claims",
  "import_line",
  """
    (select coalesce(sum(quantity), 0) <= import_line.quantity
      and coalesce(sum(refund), 0) <= import_line.duty
      and (import_line.replaced_by is null or count(*) = 0)
    from claim_line where import_line_id = import_line.id and struck_by is null)
    """,
)

const export_covers_its_claims = db_rules.always(
  "export_covers_its_claims",
  "export_line",
  """
    not exists (
      select 1 from claim_line
      where claim_line.export_line_id = export_line.id and claim_line.struck_by is null
      group by claim_line.material
      having export_line.replaced_by is not null
        or sum(claim_line.quantity) > export_line.quantity * (
          select coalesce(sum(component.amount), 0) from product
          join component
            on component.trader_id = product.trader_id and component.product_id = product.id
          where product.trader_id = export_line.trader_id and product.code = export_line.product
            and component.material = claim_line.material))
    """,
)

const drop_import_covers_its_claims = db_rules.drop("import_covers_its_claims")

const drop_export_covers_its_claims = db_rules.drop("export_covers_its_claims")

// This became a part of check_new_claim_lines.
const export_is_in_time = db_rules.on_insert(
  "export_is_in_time",
  "claim_line",
  """
    exists (
      select 1 from import_line, export_line
      where import_line.id = new.import_line_id and export_line.id = new.export_line_id
        and import_line.imported_on < export_line.exported_on
        and export_line.exported_on <= new.expires_on)
    """,
)

const drop_export_is_in_time = db_rules.drop("export_is_in_time")

// ## Replaced
// The first check_struck_lines was replaced too. It's in rules.stet, since the rest of its step,
// make_lines_final, is in force.

// This version rounded duty down. The step round_duty_to_nearest replaced the function, and kept
// its trigger.
const check_new_claim_lines = db.step(
  "check_new_claim_lines",
  """
    create function check_new_claim_lines() returns trigger language plpgsql
      set search_path from current set enable_seqscan = off set jit = off as $$
    declare broken text;
    begin
      select min((
        select case
          when not (imported_on < exported_on and exported_on <= added.expires_on)
            then 'export_is_in_time'
          when added.expires_on is distinct from imported_on + coalesce(
              (select days from time_limit where applies_to = import_line.material),
              (select days from time_limit where applies_to = 'general'))
            then 'expiry_follows_time_limit'
          when import_line.material <> added.material and not exists (
              select 1 from substitute
              where material = added.material and substitute = import_line.material)
            then 'import_supplies_material'
          when added.duty * 100 <> div(import_line.duty * 100 * added.quantity, import_line.quantity)
            then 'duty_is_its_share'
          when added.refund * 100 is distinct from (
              select div(added.duty * 100 * (amount - salable_waste), amount) from component
              where trader_id = added.trader_id and material = added.material and product_id = (
                select id from product
                where trader_id = added.trader_id and code = export_line.product))
            then 'refund_is_duty_less_waste'
          end
        from import_line, export_line
        where import_line.id = added.import_line_id and export_line.id = added.export_line_id))
      into broken from added;

      if broken is not null then
        raise 'a new claim line would break the rule %', broken
          using errcode = '23R01', constraint = broken;
      end if;
      return null;
    end $$;
    create trigger check_new_claim_lines after insert on claim_line
      referencing new table as added execute function check_new_claim_lines()
    """,
)
