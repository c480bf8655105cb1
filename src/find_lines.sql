-- Replaces two functions of check_weights.sql, with ones that go straight to the line that they need.
-- This is a migration, so don't edit it.

-- With `lot_id = lot`, the primary key would give the order too. Where a few lots have most of the
-- lines, Postgres then searches back along that, through every lot's.
create or replace function line_before(farm bigint, lot bigint, line bigint) returns event
language plpgsql as $$
begin
  return (
    select event from event where farm_id = farm and lot_id between lot and lot and id < line
    order by lot_id desc, id desc limit 1);
end $$;

-- A weight from a scale stays as it is. Any other is worked out again from the lot as it was before
-- the reading, less the part if that came with a split.
create or replace function check_mend(mend event, earlier event) returns void
language plpgsql as $$
declare
  -- The index event_past_moves finds this at once, however many moves and mends have followed it.
  line event := (
    select event from event
    where farm_id = earlier.farm_id and lot_id = earlier.lot_id and id <= earlier.id
      and action not in ('moved', 'mended')
    order by id desc limit 1);
  unread event;
  other event;
begin
  unread := line_before(line.farm_id, line.lot_id, line.id);
  if line.action = 'split' then
    -- The reading has a line of its own, just before the split's.
    unread := line_before(line.farm_id, line.lot_id, unread.id);
    other := latest_line(line.farm_id, line.other_lot_id);
    perform keep_rule('P0W08', 'a_split_is_mended_for_both',
      other.action = 'mended' and other.other_lot_id = mend.lot_id
      and other.moisture = mend.moisture);
  end if;

  perform keep_rule('P0W07', 'mends_keep_weight', mend.grams = case
    when line.action in ('washed', 'dried') then line.grams
    when line.action = 'read' then grams_at(unread, mend.moisture)
    when line.action = 'split' and line.grams_before = 0 then line.grams
    when line.action = 'split' then
      grams_at(unread, mend.moisture) - (line.grams_before - line.grams)
    end);
end $$;
