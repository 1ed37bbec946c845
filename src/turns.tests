// An instrument's times when the database's clock goes back.
import tasks
import server/scenarios { move_clock, wait }
import ./lab { Bench, admin, good, moment_at, refused_as, with_server }

with scenarios

test "no check is recorded while the clock is far behind the last one" {
  with_server(() => {
    bench = Bench.new("UV-1")
    first = bench.check(good)
    move_clock(-30s)
    expect bench.check(good) == first + 1us
    move_clock(-1h)
    refused = bench.record(good)
    expect refused_as(refused) == "503 clock_went_back"
  })
}

test "a clock that was far ahead leaves its lapses, and shuts the instrument until it catches up" {
  with_server(() => {
    bench = Bench.new("UV-1")
    move_clock(24h * 3)
    wait(1s)
    move_clock(-24h * 3)
    expect bench.outcomes() == ["lapsed", "lapsed"]
    expect bench.post().text_at("code") == "clock_went_back"
    expect admin().patch(bench.path, `{"name":"Old"}`).text_at("code") == "clock_went_back"
    expect Bench.new("UV-1 again").flag() == "never_checked"

    move_clock(24h * 3)
    expect bench.flag() == "never_checked" and bench.outcomes() == ["lapsed", "lapsed"]
  })
}

test "a check is still recorded if the clock goes back while it waits for its turn" {
  with_server(() => {
    bench = Bench.new("UV-1")
    move_clock(1h)
    _ = tasks.all(
      () => lab.keep_instruments_locked(),
      () => lab.move_clock_in_a_second(-30s),
      () => {
        wait(500ms)
        expect bench.record(good).status() == 201
      },
    )
  })
}
