// The order of the migrations, which is the database's history. For what it is today, read
// database/tables.sql and database/rules.stet.
import server/db
import server/db_rules
import server/idempotency_sql
import ./database/dropped_rules
import ./database/rules
import ./database/table_steps

pub type Migrations {}

// At startup the server runs any of these that it hasn't run before. Add a new step at the end, and
// never rename, edit or move one that has shipped. If it changes a table, bring tables.sql up to
// date too.
pub Migrations is db.Schema {
  steps = [
    db.app_id("ba6ebe63a435ccfa"),
    idempotency_sql.create_table,
    table_steps.create_account,
    table_steps.create_match,
    table_steps.create_picture,
    table_steps.create_pool_member,
    table_steps.create_advance,
    table_steps.create_receipt,
    table_steps.create_picture_use,
    table_steps.create_settlement,

    // Settlements are checked, and are final.
    rules.settlement_is_final,
    rules.settlement_is_kept,
    rules.allocation_is_final,
    rules.allocation_is_kept,
    rules.line_is_final,
    rules.line_is_kept,
    rules.settled_receipt_is_final,
    rules.settled_receipt_is_kept,
    rules.use_is_final,
    dropped_rules.use_comes_before_settlement,
    dropped_rules.settled_use_is_kept,
    dropped_rules.recovered_was_advanced,
    rules.settlement_adds_up,
    dropped_rules.allocation_was_used,
    dropped_rules.receipt_is_allocated,
    table_steps.check_line_amounts,
    dropped_rules.line_was_earned,
    rules.pool_is_paid_out,
    dropped_rules.unused_is_idle_fees,
    dropped_rules.allocation_was_used_by_weight,
    db_rules.drop("allocation_was_used"),
    rules.allocation_follows_credit,
    dropped_rules.line_follows_terms,
    dropped_rules.pool_follows_shares,
    dropped_rules.advance_is_repaid_first,

    // Money outlasts an assignment.
    dropped_rules.match_recovers_only_advances,
    db_rules.drop("recovered_was_advanced").ignorable(),
    table_steps.advance_outlasts_assignment,
    table_steps.line_outlasts_assignment,

    // Fees can wait.
    table_steps.add_waiting_cents,
    table_steps.add_unused_fees,
    rules.unused_was_named,

    // ADMIN_TOKEN can be stopped.
    table_steps.add_accepts_admin_token,

    // Months can be reopened and reworked.
    table_steps.create_entry,
    rules.entry_is_final,
    rules.entry_is_kept,
    dropped_rules.line_is_its_entries,
    table_steps.fill_entry,
    table_steps.create_transfer,
    rules.transfer_is_final,
    rules.transfer_is_kept,
    rules.line_has_a_transfer,
    rules.overpayment_is_withheld_once,
    table_steps.add_reworked,
    rules.entry_comes_with_its_settlement,
    table_steps.check_entry_amounts,
    rules.line_follows_terms_by_month,
    db_rules.drop("line_follows_terms"),
    rules.pool_follows_shares_by_month,
    db_rules.drop("pool_follows_shares"),
    dropped_rules.advance_is_repaid_first_undone_last,
    db_rules.drop("advance_is_repaid_first"),
    table_steps.create_reopened,
    table_steps.allow_reallocations,
    rules.settlement_closes_reopened,

    // Rules are checked in this order. The next two come before the others that read uses, so that
    // a client is given their message.
    rules.use_is_reported_while_open,
    db_rules.drop("use_comes_before_settlement"),
    rules.use_is_withdrawn_while_open,
    db_rules.drop("settled_use_is_kept"),
    rules.receipt_is_allocated_for_good,
    db_rules.drop("receipt_is_allocated"),
    rules.unused_is_idle_fees_less_reworked,
    db_rules.drop("unused_is_idle_fees"),
    rules.line_was_earned_by_month,
    db_rules.drop("line_was_earned"),
    rules.allocation_was_used_by_weight_if_closed,
    db_rules.drop("allocation_was_used_by_weight"),
    rules.rework_follows_credit,

    // Pictures can be removed.
    table_steps.add_is_listed,
    table_steps.add_is_current,
    table_steps.removed_picture_outlasts_assignment,
    dropped_rules.removed_picture_is_final,
    rules.removed_picture_is_kept,
    rules.use_needs_listed_picture,
    rules.sale_needs_listed_picture,

    // What was wrongly recovered is given back, or owed again.
    rules.excess_is_given_back,
    rules.edited_advance_covers_recovered,
    db_rules.drop("match_recovers_only_advances"),
    rules.line_is_its_entries_or_gives_back,
    db_rules.drop("line_is_its_entries"),
    rules.advance_is_repaid_first_or_given_back,
    table_steps.index_entry_by_match,
    rules.loss_is_taken_back_in_order,
    db_rules.drop("advance_is_repaid_first_undone_last"),

    // Removed pictures can be corrected.
    rules.removed_picture_stays_removed,
    db_rules.drop("removed_picture_is_final"),
  ]
}
