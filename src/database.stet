// The database's migrations. This file has only their order, and its parts have what they say:
// - database/rules.stet has the rules that are in force today.
// - database/tables.stet has the tables, their columns and their indexes.
// - database/superseded.stet has the rules that were later dropped or replaced.
import server/db
import server/db_rules
import server/idempotency_sql

part database/rules, database/tables, database/superseded

pub type Migrations {}

// At startup the server runs any of these that it hasn't run before. To change a table or a rule,
// add a step at the end, and never edit one that has run.
pub Migrations is db.Schema {
  steps = [
    db.app_id("b400e8bdccb2482e"),
    idempotency_sql.create_table,

    // Claims and amendments
    create_account,
    create_program,
    create_product,
    create_declaration,
    create_import_line,
    create_export_line,
    create_claim,
    import_covers_its_claims,
    export_covers_its_claims,
    export_is_in_time,
    check_new_claim_lines,
    drop_export_is_in_time,
    claim_adds_up,
    lines_follow_their_declaration,
    make_lines_final,
    index_current_imports,
    drop_import_index,
    index_exported_products,
    drop_export_index,

    // Officers' withdrawals
    add_amended_by,
    staff_only_withdraw,
    amendment_is_final,

    // Decisions and repayments
    add_approvals,
    index_claim_status,
    add_set_off,
    create_repayment,
    add_rejection_reason,
    add_is_released,
    import_covers_standing_claims,
    drop_import_covers_its_claims,
    export_covers_standing_claims,
    drop_export_covers_its_claims,
    let_lines_be_released,
    claim_starts_pending,
    decision_is_final,
    only_approved_is_paid,
    repayment_is_final,
    repayment_is_kept,
    check_settlements,
    check_released_lines,

    // Rounding to the nearest cent
    round_duty_to_nearest,

    // The first admin's token, and lopsided histories
    first_admin_has_no_token,
    expect_few_claims_per_line,
    expect_many_products_per_trader,
    index_strikes_apart,
    drop_strike_index,
  ]
}
