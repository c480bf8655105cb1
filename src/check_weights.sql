-- Refuses a commit that makes or loses weight, whichever route it came from. A lot's weight changes
-- only by a line of its history, and check_line says what each kind of line may do to it.
--
-- This is a migration, so don't edit it. To change a rule, replace its function in a new one.

-- The request gets 500, and the server logs the code. Postgres logs the rule's name too.
-- A code has to start with P0, or the server can't tell that the commit was rolled back.
create function keep_rule(code text, rule text, holds boolean) returns void language plpgsql as $$
begin
  if holds is not true then
    raise exception 'it broke the rule %', rule using errcode = code;
  end if;
end $$;

create function line_before(farm bigint, lot bigint, line bigint) returns event
language plpgsql as $$
begin
  return (
    select event from event where farm_id = farm and lot_id = lot and id < line
    order by id desc limit 1);
end $$;

create function latest_line(farm bigint, lot bigint) returns event language sql as $$
  select line_before(farm, lot, 9223372036854775807)
$$;

-- What a line's beans would weigh at another moisture, to the nearest gram but at least one.
create function grams_at(line event, moisture numeric) returns numeric language sql as $$
  select greatest(round(line.grams * (100 - line.moisture) / (100 - moisture)), 1)
$$;

create function check_lot(farm bigint, lot_id bigint) returns void language plpgsql as $$
declare
  latest event := latest_line(farm, lot_id);
begin
  perform keep_rule('P0W01', 'lot_matches_its_history', (
    select grams = latest.grams and moisture is not distinct from latest.moisture
    from lot where id = lot_id));
end $$;

create function check_written_lot() returns trigger language plpgsql as $$
begin
  perform check_lot(new.farm_id, new.id);
  return null;
end $$;

create function check_line() returns trigger language plpgsql as $$
declare
  earlier event := line_before(new.farm_id, new.lot_id, new.id);
  other event;
begin
  perform check_lot(new.farm_id, new.lot_id);
  perform keep_rule('P0W02', 'history_has_no_gap', new.grams_before = coalesce(earlier.grams, 0));

  -- A new action is refused until it has a case here.
  case new.action
  when 'picked', 'washed', 'dried' then
    null;  -- These come from a scale.
  when 'moved', 'discarded' then
    perform keep_rule('P0W04', 'moves_keep_weight', new.grams = earlier.grams);
  when 'read' then
    perform keep_rule('P0W05', 'readings_keep_solids',
      new.grams = grams_at(earlier, new.moisture));
  when 'split', 'merged' then
    -- The other lot's line has to be newer than this lot's last, or it could be counted twice.
    other := latest_line(new.farm_id, new.other_lot_id);
    perform keep_rule('P0W06', 'splits_and_merges_keep_weight',
      other.action = new.action and other.other_lot_id = new.lot_id
      and other.id > coalesce(earlier.id, 0)
      and new.grams + other.grams = new.grams_before + other.grams_before);
  when 'mended' then
    perform check_mend(new, earlier);
  end case;

  return null;
end $$;

-- A weight from a scale stays as it is. Any other is worked out again from the lot as it was before
-- the reading, less the part if that came with a split.
create function check_mend(mend event, earlier event) returns void language plpgsql as $$
declare
  line event := earlier;
  unread event;
  other event;
begin
  while line.action in ('moved', 'mended') loop
    line := line_before(line.farm_id, line.lot_id, line.id);
  end loop;

  unread := line_before(line.farm_id, line.lot_id, line.id);
  if line.action = 'split' then
    -- The reading has a line of its own, just before the split's.
    unread := line_before(line.farm_id, line.lot_id, unread.id);
    other := latest_line(line.farm_id, line.other_lot_id);
    perform keep_rule('P0W08', 'a_split_is_mended_for_both',
      other.action = 'mended' and other.other_lot_id = mend.lot_id
      and other.moisture = mend.moisture);
  end if;

  perform keep_rule('P0W07', 'mends_keep_weight', mend.grams = case
    when line.action in ('washed', 'dried') then line.grams
    when line.action = 'read' then grams_at(unread, mend.moisture)
    when line.action = 'split' and line.grams_before = 0 then line.grams
    when line.action = 'split' then
      grams_at(unread, mend.moisture) - (line.grams_before - line.grams)
    end);
end $$;

create function refuse_rewrite() returns trigger language plpgsql as $$
begin
  perform keep_rule('P0W03', 'history_is_final', false);
end $$;

create constraint trigger check_lot after insert or update of grams, moisture on lot
  initially deferred for each row execute function check_written_lot();

create constraint trigger check_line after insert on event
  initially deferred for each row execute function check_line();

create trigger refuse_rewrite
  before delete or update of lot_id, action, grams_before, grams, moisture, other_lot_id on event
  for each row execute function refuse_rewrite();
