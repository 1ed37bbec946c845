// What reviewers decide about the results that are flagged or in doubt. A decision is one row that
// never changes, and each result's review names its latest.
import error
import json { Json }
import sql { Row }
import server/db { Tx }
import server/http { Created }
import server/row
import server/row_ids { Id }
import server/verbs { Verbs }
import ./access { Bearer, Decisions, Instruments, Results, Reviewer }
import ./results { SampleResult }
import ./reviews { Standing }
import ./turns { Turn }

pub fn add_routes(edit router: http.Router<Bearer>) {
  router.change("POST /instruments/:id/decisions", decide)
}

// Each is also the name of a status.
pub type Outcome = accepted | withdrawn | repeated
pub Outcome is Json
pub Outcome is Row

type ResultIds = List<Int>
  where 1 <= it.size <= 1_000 and Set.of(it).size == it.size, "must have 1 to 1,000 different ids"

// Postgres can't store a NUL.
type Reason = Text
  where it.char_count() <= 1_000 and not it.is_blank() and not it.has(0),
    "must have up to 1,000 characters, with no NUL, and not be blank"

data NewDecision is Json {
  result_ids: ResultIds,
  outcome: Outcome,
  reason: Reason,
  repeat_id: Int?,
  revise: Bool = false,
}

fn NewDecision.check_form(self) {
  claim succeeds == is_well_formed(self)

  is_repeated = @outcome is :repeated
  if is_repeated and @result_ids.size != 1 {
    fail error.with_field(error.bad_request("repeated takes just one result."), "result_ids")
  }

  if is_repeated != (@repeat_id is not none) {
    message = error.bad_request("repeated needs a repeat_id, and no other outcome takes one.")
    fail error.with_field(message, "repeat_id")
  }
}

spec fn is_well_formed(new: NewDecision) -> Bool {
  match new.outcome {
    :repeated => new.result_ids.size == 1 and new.repeat_id is not none
    :accepted | :withdrawn => new.repeat_id is none
  }
}

pub data Decision {
  id: Id<Decisions>,
  outcome: Outcome,
  reason: Text,
  repeat_id: Id<Results>?,
  reviewer_id: Int,
  decided_at: Moment,
}

pub Decision is Json { writes_null = true }
pub Decision is Row

// This leaves out `result_ids`, which can be long.
const columns: Sql = "id, outcome, reason, repeat_id, reviewer_id, decided_at"

fn decide(
  reviewer: Reviewer,
  edit tx: Tx,
  id: Id<Instruments>,
  new: NewDecision,
) -> Created<Decision> {
  // Nothing is saved unless this very request was found to be in order, during a turn.
  claim before save(_, _, _, saved) {
    is_well_formed(saved)
      and any refusal(judged, _, _) returned verdict { verdict is none and judged == saved }
  }

  claim before refusal(_, _, _) { turns.begin returned _ }

  new.check_form()

  // Nothing else can change these results' statuses until the turn ends.
  turn = turns.begin(edit tx, id)
  found = tx.all<Standing>("""
    select * from {reviews.standings()} standing
    where instrument_id = {id} and id = any({new.result_ids})
    """)

  // The repeat's instrument isn't locked, since waiting for it could hold back this one's lapse. A
  // failure that it's saving just now counts as coming after the decision.
  repeat = if new.repeat_id is some(repeat_id) {
    tx.find<Standing>(reviews.standings(), repeat_id)
  } else {
    none
  }

  if refusal(new, found, repeat) is some(reason) { fail reason.error() }
  Created(save(edit tx, reviewer, turn, new))
}

type Refusal = unknown_result | not_in_review | already_decided | bad_repeat

// `found` has those of the results that are the instrument's, and `repeat` is the result that
// `repeat_id` names, if there is one.
fn refusal(new: NewDecision, found: [Standing], repeat: Standing?) -> Refusal? {
  // A request gets the first refusal that applies to it, and none if none does.
  spec has_unknown = found.size != new.result_ids.size
  spec has_clear = not (every standing in found { standing.status != :clear })
  spec is_settled = not new.revise and not (every standing in found { standing.status == :open })
  spec has_misfit = new.outcome == :repeated and not is_repeat_of(repeat, found)
  claim (result == :unknown_result) == has_unknown
  claim (result == :not_in_review) == (not has_unknown and has_clear)
  claim (result == :already_decided) == (not has_unknown and not has_clear and is_settled)
  claim (result is none) == not (has_unknown or has_clear or is_settled or has_misfit)

  // No colleague's decision is replaced by accident.
  claim if result is none and not new.revise {
    every standing in found { standing.status is not :accepted | :withdrawn | :repeated }
  }

  // No result is replaced by itself, or by one that needs review too.
  claim if result is none and new.outcome == :repeated {
    repeat is some(again) and again.status == :clear and not found.has(again)
  }

  if found.size != new.result_ids.size { return :unknown_result }
  if found.any(standing => standing.status is :clear) { return :not_in_review }
  if not new.revise and found.any(standing => standing.status is not :open) {
    return :already_decided
  }

  if new.outcome is :repeated {
    again = repeat else return :bad_repeat
    if not found.all(standing => can_replace(again, standing.result)) { return :bad_repeat }
  }

  none
}

spec fn is_repeat_of(repeat: Standing?, originals: [Standing]) -> Bool {
  repeat is some(again) and every original in originals {
    again.status == :clear
      and original.result.taken_at.micros() < again.result.taken_at.micros()
      and original.result.sample == again.result.sample
      and original.result.wavelength_pm == again.result.wavelength_pm
  }
}

fn can_replace(repeat: Standing, original: SampleResult) -> Bool {
  repeat.status is :clear
    and repeat.result.sample == original.sample
    and repeat.result.wavelength_pm == original.wavelength_pm
    and repeat.result.taken_at > original.taken_at
}

table Refusal.error(self) -> error.Error {
  :unknown_result  => error.not_found("One of result_ids isn't this instrument's result.")
  :not_in_review   => error.conflict("One of the results is clear.", code: "not_in_review")
  :already_decided => error.conflict(
    "One of the results has a decision. Send revise to replace it.",
    code: "already_decided",
  )
  :bad_repeat      => error.conflict(
    "The repeat has to be a clear result of the same sample and wavelength, taken later.",
    code: "bad_repeat",
  )
}

fn save(edit tx: Tx, reviewer: Reviewer, turn: Turn, new: NewDecision) -> Decision {
  decision = row.required(tx.execute_one<Decision>("""
    insert into {access.decisions_for_reviewer(reviewer, turn)} (
      instrument_id, result_ids, outcome, reason, repeat_id, revise, reviewer_id, decided_at)
    values (
      {turn.instrument.id}, {new.result_ids}::bigint[], {new.outcome}, {new.reason},
      {new.repeat_id}, {new.revise}, {reviewer.account_id}, {turn.now})
    returning {columns}
    """))

  tx.must_change("""
    update {access.reviews_for_reviewer(reviewer, turn)}
    set decision_id = {decision.id}, status = {new.outcome}
    where result_id = any({new.result_ids})
    """)

  decision
}

// The latest decisions on these results.
pub fn latest_on(standings: [Standing]) -> List<Decision> {
  ids = standings.filter_map(standing => standing.decision_id?.value)
  if ids.is_empty() { return [] }
  db.all<Decision>("select {columns} from {access.decisions()} where id = any({ids})")
}
