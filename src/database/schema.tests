// Keeps tables.sql and rules.stet true to what the migrations make.
import keys
import sql
import server/db { Schema }
import server/scenarios
import server/test_db
import ../database { Migrations }
import ../main
import ../scene

with scenarios, Keys, keys.KeyChecks = scene.fake_keys()

const tables_sql: Sql = embed "tables.sql"
const rules_stet: Str = embed "rules.stet"

// Each column, constraint and index, apart from the library's own.
const definitions: Sql = """
  select relname || ': ' || definition from pg_class own, lateral (
      select concat_ws(' ', ordinal_position, column_name, udt_name, is_nullable, column_default)
      from information_schema.columns where table_schema = 'public' and table_name = own.relname
      union all
      select conname || ' ' || pg_get_constraintdef(oid) from pg_constraint
      where conrelid = own.oid and contype <> 't'
      union all
      select pg_get_indexdef(indexrelid) from pg_index where indrelid = own.oid
    ) part (definition)
  where relnamespace = 'public'::regnamespace and relkind = 'r' and relname !~ '^(st_|acted_once)'
  """

// A step of db_rules has several triggers, each named like st_rule_line_is_final_1.
const rules_in_force: Sql = """
  select distinct regexp_replace(tgname, '^st_rule_|_[0-9]+$', '', 'g') from pg_trigger
  where not tgisinternal
  """

// Returns the query's one column, from a database that was made by `existing` and `migrations`.
fn ask(query: Sql, migrations: [db.Step] = [], existing: [Sql] = []) -> List<Text> {
  var found = List<Text>()
  test_db.run(main.main, migrations, autostart: false, existing: existing, () => {
    found = test_db.rows(query).filter_map(row => copy row[0])
  })

  expect not found.is_empty()
  found
}

fn expect_same(written: [Text], migrated: [Text]) {
  expect written.filter(item => not migrated.has(item)) == []
  expect migrated.filter(item => not written.has(item)) == []
}

test "tables.sql has the tables just as the migrations leave them" {
  expect_same(ask(definitions, existing: [tables_sql]), ask(definitions, Migrations.steps))
}

test "rules.stet has just the rules that are in force" {
  written = rules_stet.lines().filter_map(line => {
    line.strip_prefix("pub const ").map(rest => copy rest.cut(' ').0)
  })

  expect_same(written, ask(rules_in_force, Migrations.steps))
}
