// The table `review`, and the rules in force on it. It has a row for each result that's flagged or
// in doubt, so that those can be listed without reading the others. Two triggers add the rows:
// - review_new_result adds a new result's, if the view `needs_review` has it.
// - review_before_failure adds those that the view `doubt` pairs with a new failure.
//
// They're triggers so that another program, or an older build that's still serving, opens reviews
// too. Each locks the instrument, as the server already has, or another program's result and
// failure could each miss the other.
import server/db
import server/db_rules

// ## Columns

// Only the table is in force, since review_by_doubt has replaced the view. Foreign keys would only
// slow a failure that puts many results in doubt.
pub const create_review = db.step(
  "create_review",
  """
    create view needs_review as
      select sample_result.id as result_id, instrument_id, taken_at, flag,
        case when flag is null then next_check.id end as doubted_by
      from sample_result left join lateral (
        select id, outcome from daily_check
        where instrument_id = sample_result.instrument_id and outcome in ('passed', 'failed')
          and ended_at >= sample_result.taken_at
        order by ended_at limit 1) next_check on true
      where flag is not null or next_check.outcome = 'failed';
    create table review (
      result_id bigint primary key,
      instrument_id bigint not null,
      doubted_by bigint,
      status text not null default 'open')
    """,
).ignorable()

pub const add_latest_decision =
  db.step("add_latest_decision", "alter table review add decision_id bigint")

pub const index_reviews_by_status = db.step(
  "index_reviews_by_status",
  """
    create index review_by_status on review (status, result_id);
    create index review_by_instrument on review (instrument_id, status, result_id)
    """,
)

pub const index_reviews_by_doubt = db.step(
  "index_reviews_by_doubt",
  "create index review_by_doubt on review (doubted_by) where doubted_by is not null",
)

// ## Rules

pub const review_is_kept = db_rules.on_delete("review_is_kept", "review", "false").ignorable()

// A review only changes to take a newer decision about its result. Together with
// decision_reaches_its_results, in decision.stet, this keeps each status right.
pub const status_follows_decision = db_rules.on_update(
  "status_follows_decision",
  "review",
  """
    new.result_id = old.result_id and new.instrument_id = old.instrument_id
    and new.doubted_by is not distinct from old.doubted_by
    and exists (
      select 1 from decision
      where id = new.decision_id and outcome = new.status and new.result_id = any(result_ids)
        and (old.decision_id is null or (revise and id > old.decision_id)))
    """,
).ignorable()

// ## Which results get one

// `doubt` pairs each failure with the unflagged results that it reaches: those between the
// passes that were measured on either side of it, and those whose next recorded check it is.
// Passes are recorded in the order that they were measured, so if the next one was recorded
// after the failure, then so were all of the later ones. The `offset` has Postgres work out
// each failure's span once, and then look up just the results in it.
pub const create_doubt = db.step(
  "create_doubt",
  """
    create view doubt as
      select sample_result.id as result_id, failure.instrument_id, failure.id as check_id,
        failure.ended_at
      from daily_check failure
      cross join lateral (
        select failure.instrument_id, failure.ended_at,
          (select coalesce(max(coalesce(measured_at, ended_at)), '-infinity') from daily_check
            where instrument_id = failure.instrument_id and outcome = 'passed'
              and coalesce(measured_at, ended_at) < failed.at) as last_pass_measured,
          coalesce(
            (select case when ended_at < failure.ended_at then coalesce(measured_at, ended_at) end
              from daily_check
              where instrument_id = failure.instrument_id and outcome = 'passed'
                and coalesce(measured_at, ended_at) > failed.at
              order by coalesce(measured_at, ended_at) limit 1),
            failure.ended_at) as next_pass_measured,
          (select max(ended_at) from daily_check
            where instrument_id = failure.instrument_id and outcome in ('passed', 'failed')
              and ended_at < failure.ended_at) as last_check_recorded
        from (select coalesce(failure.measured_at, failure.ended_at) as at) failed
        offset 0) span
      join sample_result on sample_result.instrument_id = span.instrument_id
        and taken_at > last_pass_measured and taken_at <= span.ended_at
        and (coalesce(earliest_taken_at, taken_at) <= next_pass_measured
          or taken_at > last_check_recorded)
      where failure.outcome = 'failed' and flag is null
    """,
).ignorable()

// This has today's `needs_review` and `review_before_failure`. A review names the first failure
// that reached its result. Postgres can't tell how few results a failure reaches, and without
// `jit = off` it would compile the query.
//
// The first and last statements ran once, to open the old results. The lock kept an older build
// from recording a later failure meanwhile. The search goes a failure at a time, since one
// statement would compare each of an instrument's results with each failure.
pub const review_by_doubt = db.step(
  "review_by_doubt",
  """
    lock table daily_check, sample_result in share mode;
    create or replace view needs_review as
      select id as result_id, instrument_id, taken_at, flag, doubted_by
      from sample_result left join lateral (
        select doubt.check_id as doubted_by from doubt
        where result_id = sample_result.id and instrument_id = sample_result.instrument_id
          and ended_at >= sample_result.taken_at
        order by ended_at limit 1) first_doubt on true
      where flag is not null or doubted_by is not null;
    create function review_doubted_by(failure_id bigint) returns void
    language plpgsql set search_path from current set jit = off as $$
    begin
      insert into review (result_id, instrument_id, doubted_by)
        select result_id, instrument_id, check_id from doubt where check_id = failure_id
        on conflict do nothing;
    end $$;
    create or replace function review_before_failure() returns trigger
    language plpgsql set search_path from current as $$
    begin
      perform 1 from instrument where id = new.instrument_id for no key update;
      perform review_doubted_by(new.id);
      return null;
    end $$;
    select review_doubted_by(id)
    from (select id from daily_check where outcome = 'failed' order by ended_at) oldest_first
    """,
).ignorable()

// ## The triggers

pub const review_new_results = db.step(
  "review_new_results",
  """
    create function review_new_result() returns trigger
    language plpgsql set search_path from current as $$
    begin
      perform 1 from instrument where id = new.instrument_id for no key update;
      insert into review (result_id, instrument_id, doubted_by)
        select result_id, instrument_id, doubted_by from needs_review where result_id = new.id
        on conflict do nothing;
      return null;
    end $$;
    create trigger review_new_result after insert on sample_result
      for each row execute function review_new_result()
    """,
).ignorable()

// Only the trigger is in force, since review_by_doubt has replaced the function.
pub const review_before_failures = db.step(
  "review_before_failures",
  """
    create function review_before_failure() returns trigger
    language plpgsql set search_path from current set jit = off as $$
    begin
      perform 1 from instrument where id = new.instrument_id for no key update;
      insert into review (result_id, instrument_id, doubted_by)
        select result_id, instrument_id, doubted_by from needs_review
        where instrument_id = new.instrument_id and flag is null and taken_at > coalesce(
          (select max(ended_at) from daily_check
            where instrument_id = new.instrument_id and outcome in ('passed', 'failed')
              and ended_at < new.ended_at),
          '-infinity')
        on conflict do nothing;
      return null;
    end $$;
    create trigger review_before_failure after insert on daily_check
      for each row when (new.outcome = 'failed') execute function review_before_failure()
    """,
).ignorable()
