// No route should be able to break the rules about saved rows, so these tests write the rows
// themselves. Each tries a wrong write, and then the right one.
import keys
import sql
import server/scenarios
import server/test_db
import ./scenes { TestFarm, add_farm, with_server }
import ./units { Percent }

with scenarios
with Keys, keys.KeyChecks = scenes.test_keys()

table Rule                      | code: Str {
  lot_matches_its_history       | "P0W01"
  history_has_no_gap            | "P0W02"
  history_is_final              | "P0W03"
  moves_keep_weight             | "P0W04"
  readings_keep_solids          | "P0W05"
  splits_and_merges_keep_weight | "P0W06"
  mends_keep_weight             | "P0W07"
  a_split_is_mended_for_both    | "P0W08"
}

data Line { lot: Int, action: Text, grams: Int, moisture: Percent = 53, other: Int? = none }

// Runs these in one transaction, and returns the code if it's refused.
fn refusal(statements: [sql.Statement]) -> Text? {
  with db.Pool = db.new_pool(), db.Db = test_db.of_scene() {
    db.transaction(tx => for statement in statements { tx.execute(statement) }) catch e {
      expect e.status == 500
      return "{e.code}"
    }
  }

  none
}

// Saves these lines as the ledger would, each with its change to the lot.
fn saving(lines: [Line]) -> Text? {
  var statements = List<sql.Statement>()
  for line in lines {
    statements.push("""
      insert into event
        (farm_id, lot_id, at, recorded_by, action, grams_before, grams, moisture, other_lot_id)
      select farm_id, id, now(), 'test', {line.action}, grams, {line.grams}, {line.moisture},
        {line.other}
      from lot where id = {line.lot}
      """)
    statements.push(
      "update lot set grams = {line.grams}, moisture = {line.moisture} where id = {line.lot}"
    )
  }

  refusal(statements)
}

fn breaks(code: Text?, rule: Rule) -> Bool { code == some("{rule.code}") }

// Lots 1 and 2 are on beds, and each has 40 kg at 53%.
fn two_lots() -> TestFarm {
  farm = add_farm("loma")
  tank = farm.add_place("tank", 500_000)
  for _ in 0..2 { _ = farm.lay(tank, farm.add_place("bed", 100_000), 40_000) }
  farm
}

test "a lot's weight changes only by a line of its history" {
  with_server(() => {
    _ = two_lots()
    rule = Rule.lot_matches_its_history
    expect breaks(refusal(["update lot set grams = 39999 where id = 1"]), rule)
    expect breaks(refusal(["update lot set moisture = 11 where id = 1"]), rule)
    expect breaks(refusal(["delete from event where lot_id = 1"]), :history_is_final)

    rewrite = refusal(["update event set grams = 1 where action = 'washed'"])
    expect breaks(rewrite, :history_is_final)

    unsaved = refusal([
      """
        insert into event (farm_id, lot_id, at, recorded_by, action, grams_before, grams, moisture)
        values (1, 1, now(), 'test', 'dried', 40000, 1, 53)
        """,
    ])
    expect breaks(unsaved, rule)

    gap = refusal([
      "update lot set grams = 1 where id = 1",
      """
        insert into event (farm_id, lot_id, at, recorded_by, action, grams_before, grams, moisture)
        values (1, 1, now(), 'test', 'moved', 1, 1, 53)
        """,
    ])
    expect breaks(gap, :history_has_no_gap)
  })
}

test "a saved move or discard keeps the weight, and a saved reading keeps the solids" {
  with_server(() => {
    _ = two_lots()
    for action in ["moved", "discarded"] {
      expect breaks(saving([Line { lot: 1, action, grams: 39_999 }]), :moves_keep_weight)
      expect saving([Line { lot: 1, action, grams: 40_000 }]) is none
    }

    read = Line { lot: 2, action: "read", grams: 23_500, moisture: 20 }
    for grams in [23_499, 23_501] {
      expect breaks(saving([Line { ..read, grams }]), :readings_keep_solids)
    }

    expect saving([read]) is none
  })
}

test "a saved split or merge gives one lot just what it takes from the other" {
  action: Text = each("split", "merged")
  with_server(() => {
    _ = two_lots()
    rule = Rule.splits_and_merges_keep_weight
    taken = Line { lot: 1, action, grams: 0, other: 2 }
    given = Line { lot: 2, action, grams: 80_000, other: 1 }
    for grams in [79_999, 80_001] {
      expect breaks(saving([taken, Line { ..given, grams }]), rule)
    }

    expect breaks(saving([taken]), rule) and breaks(saving([given]), rule)
    expect saving([taken, given]) is none

    // The first lot's loss can't be counted a second time.
    expect breaks(saving([Line { ..given, grams: 120_000 }]), rule)
  })
}

test "a saved mend keeps a weight from the scale, and works out any other afresh" {
  with_server(() => {
    farm = two_lots()
    rule = Rule.mends_keep_weight
    washed = Line { lot: 1, action: "mended", grams: 40_000, moisture: 20 }
    expect breaks(saving([Line { ..washed, grams: 23_500 }]), rule)
    expect saving([washed]) is none

    // Going back from the slip's own weight would give 39,999 g.
    expect farm.read(2, 5.3).int_at("grams") == 19_852
    expect breaks(saving([Line { lot: 2, action: "mended", grams: 39_999 }]), rule)
    expect saving([Line { lot: 2, action: "mended", grams: 40_000 }]) is none

    // A merge leaves nothing to mend.
    _ = farm.mend(1, 53)
    expect farm.merge(1, 2).int_at("grams") == 80_000
    expect breaks(saving([Line { lot: 2, action: "mended", grams: 80_000 }]), rule)
  })
}

test "a saved mend of a split is for both lots, which add up to the whole" {
  with_server(() => {
    farm = two_lots()
    expect farm.split(1, 10_000, farm.add_place("bed", 100_000), 35).int_at("part.id") == 3
    rest = Line { lot: 1, action: "mended", grams: 13_500, moisture: 20, other: 3 }
    part = Line { ..rest, lot: 3, grams: 10_000, other: 1 }
    for alone in [rest, part] {
      expect breaks(saving([alone]), :a_split_is_mended_for_both)
      expect breaks(saving([Line { ..alone, other: none }]), :a_split_is_mended_for_both)
    }

    expect breaks(saving([rest, Line { ..part, moisture: 21 }]), :a_split_is_mended_for_both)
    expect breaks(saving([Line { ..rest, grams: 13_501 }, part]), :mends_keep_weight)
    expect breaks(saving([rest, Line { ..part, grams: 9_999 }]), :mends_keep_weight)
    expect saving([rest, part]) is none
  })
}

test "a request that would break a rule gets 500, and saves nothing" {
  with_server(() => {
    farm = two_lots()
    expect refusal([
      "drop trigger check_lot on lot",  // so that a gram can go astray
      "update lot set grams = 39999 where id = 1",
    ]) is none
    expect farm.move(1, farm.add_place("bed", 100_000)).status() == 500
    expect farm.lot(1).int_at("place_id") == 2
  })
}

// A write holds its farm's lock and a connection that all farms share, so it has to stay quick.
test "a mend doesn't read through all of a lot's moves" {
  with_server(() => {
    farm = two_lots()
    add_lines("moved")
    limit_lines_read()
    expect farm.mend(1, 52).status() == 200
  })
}

type Write = read | mend | move | split | mend_split | merge | weigh_dry | discard

test "no write reads through a lot's history, whatever that's full of" {
  set_time_limit(10m)
  (write, has_statistics) = (each(Write.all), each(false, true))
  with_server(() => {
    farm = two_lots()
    bed = farm.add_place("bed", 100_000)
    for action in ["read", "mended", "moved"] { add_lines(action) }
    if write == :mend_split {
      _ = farm.split(1, 10_000, bed)
      add_lines("moved")
    }

    if has_statistics { expect refusal(["analyze event"]) is none }
    limit_lines_read()
    reply = match write {
      :read => farm.read(1, 52)
      :mend => {
        _ = farm.read(1, 35)
        farm.mend(1, 52)
      }
      :move => farm.move(1, bed)
      :split => farm.split(1, 10_000, bed)
      :mend_split => farm.mend(3, 52)
      :merge => farm.merge(1, 2)
      :weigh_dry => farm.weigh_dry(1, 21_000)
      :discard => farm.discard(1)
    }

    expect reply.status() is 200 | 201
  })
}

// Gives lot 1 a long history, of lines that leave it as it is.
fn add_lines(action: Str) {
  expect refusal([
    """
      insert into event (farm_id, lot_id, at, recorded_by, action, grams_before, grams, moisture)
      select farm_id, id, now(), 'test', {action}, grams, grams, moisture
      from lot, generate_series(1, 600) where id = 1
      """,
  ]) is none
}

// Refuses any commit that has read 500 lines of history. Triggers run in the order of their names,
// so this counts what the checks read too.
fn limit_lines_read() {
  expect refusal([
    """
      create function limit_lines_read() returns trigger language plpgsql as $$
      begin
        perform keep_rule('P0T01', 'reads_few_lines', (
          select seq_tup_read + idx_tup_fetch < 500
          from pg_stat_xact_user_tables where relname = 'event'));
        return null;
      end $$
      """,
    """
      create constraint trigger limit_lines_read after insert on event
      initially deferred for each row execute function limit_lines_read()
      """,
  ]) is none
}
