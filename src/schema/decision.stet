// The table `decision`, and the rules in force on it.
import server/db
import server/db_rules

// ## Columns and constraints

// This isn't ignorable, since an older build can't read a reviewer's account.
pub const create_decision = db.step(
  "create_decision",
  """
    create table decision (
      id bigserial primary key,
      instrument_id bigint not null references instrument,
      result_ids bigint[] not null,
      outcome text not null,
      reason text not null,
      revise boolean not null,
      reviewer_id bigint not null references account,
      decided_at timestamptz not null)
    """,
)

pub const add_repeat =
  db.step("add_repeat", "alter table decision add repeat_id bigint references sample_result")

pub const limit_decisions = db.step(
  "limit_decisions",
  """
    alter table decision add constraint whole_decision check (
      case when outcome = 'repeated' then repeat_id is not null and cardinality(result_ids) = 1
      else outcome in ('accepted', 'withdrawn') and repeat_id is null
        and cardinality(result_ids) > 0 end)
    """,
).ignorable()

pub const index_decisions_by_instrument = db.step(
  "index_decisions_by_instrument",
  "create index decision_by_instrument on decision (instrument_id, id)",
)

// ## Rules

pub const decision_is_final =
  db_rules.on_update("decision_is_final", "decision", "false").ignorable()

pub const decision_is_kept = db_rules.on_delete("decision_is_kept", "decision", "false").ignorable()

pub const decision_names_a_reviewer = db_rules.on_insert(
  "decision_names_a_reviewer",
  "decision",
  "exists (select 1 from account where id = new.reviewer_id and role = 'reviewer')",
).ignorable()

// A decision is only saved if each of its results' reviews has taken it. Together with
// status_follows_decision, in review.stet, this keeps each status right.
pub const decision_reaches_its_results = db_rules.on_insert(
  "decision_reaches_its_results",
  "decision",
  """
    cardinality(new.result_ids) = (
      select count(*) from review
      where instrument_id = new.instrument_id and result_id = any(new.result_ids)
        and decision_id = new.id)
    """,
).ignorable()
