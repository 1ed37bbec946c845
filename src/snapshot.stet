// An instrument's results as they stood at one moment, for flags.csv. A download can be slow, so
// this holds nothing open in the database. It reads each batch as it is now, and then undoes what
// has happened since that moment.
import sql { Row }
import server/db
import server/row
import server/row_ids { Id }
import ./access { Decisions, Instruments }
import ./reviews { Standing, Status }

// The ids of the instrument's newest rows are enough to mark the moment, since its rows never
// change and are committed in the order of their ids (turns.stet).
pub type Snapshot {
  instrument_id: Id<Instruments>,
  last_result_id: Int,
  last_check_id: Int,
  last_decision_id: Int,
}

Snapshot is Row

pub fn Snapshot.now(id: Id<Instruments>) -> Snapshot {
  row.required(db.one<Snapshot>("""
    select {id}::bigint as instrument_id,
      (select coalesce(max(id), 0) from {access.results()} where instrument_id = {id})
        as last_result_id,
      (select coalesce(max(id), 0) from {access.checks()} where instrument_id = {id})
        as last_check_id,
      (select coalesce(max(id), 0) from {access.decisions()} where instrument_id = {id})
        as last_decision_id
    """))
}

pub data ResultLine { standing: Standing, analyst: Text }
ResultLine is Row

fn ResultLine.id(self) -> Int { @standing.result.id.value }

// Up to `limit` of the results that come after an id, oldest first.
pub fn Snapshot.results_after(self, after: Int, limit: Int) -> List<ResultLine> {
  var lines = db.all<ResultLine>("""
    select standing.*, account.name as analyst
    from {reviews.standings()} standing join {access.accounts()} on account.id = analyst_id
    where instrument_id = {@instrument_id} and standing.id > {after}
    order by standing.id limit {limit}
    """)

  // With this bound in the statement, Postgres was four times slower on a table without statistics.
  lines.retain(line => line.id() <= @last_result_id)

  decided_since = lines.filter(line => @has_later_decision(line.standing)).map(line => line.id())
  earlier = @decisions_on(decided_since)
  for edit line in lines { @rewind(edit line.standing, earlier) }
  lines
}

// Undoes what later failures and decisions have done to a result.
fn Snapshot.rewind(self, edit standing: Standing, earlier: Map<Int, Decided>) {
  if standing.doubted_by is some(failure) and failure.value > @last_check_id {
    standing.status = :clear
    standing.doubted_by = none
    standing.decision_id = none
  } else if @has_later_decision(standing) {
    decided = earlier.get(standing.result.id.value)
    standing.status = decided?.status else :open
    standing.decision_id = decided?.decision_id
  }
}

fn Snapshot.has_later_decision(self, standing: Standing) -> Bool {
  standing.decision_id is some(latest) and latest.value > @last_decision_id
}

data Decided is Row { result_id: Int, decision_id: Id<Decisions>, status: Status }

// The decision that each of these results had at the snapshot, if any. This reads all of the
// instrument's decisions, so it's only for results that have had a later one.
fn Snapshot.decisions_on(self, result_ids: [Int]) -> Map<Int, Decided> {
  if result_ids.is_empty() { return Map() }
  found = db.all<Decided>("""
    select distinct on (result_id) result_id, id as decision_id, outcome as status
    from {access.decisions()} cross join unnest(result_ids) decided (result_id)
    where instrument_id = {@instrument_id} and id <= {@last_decision_id}
      and result_id in (select unnest({result_ids}::bigint[]))
    order by result_id, id desc
    """)

  Map.of(found, decided => (decided.result_id, decided))
}
