import ./schedule { Rate }

expect parse("join host-3:0") == :join("host-3:0", none)
expect parse("join ann 012") == :join("ann", 12)
expect parse("report 12 1.5e-05") == :report(12, 0.000015)
expect parse("report 1 -2") == :report(1, -2.0)
expect parse("report 1 inf") == :report(1, F64.infinity())
expect parse("report 1 -inf") == :report(1, -F64.infinity())
expect parse("report 1 nan") is some(:report(1, loss)) and loss.is_nan()
expect parse("join {"a".repeat(128)}") is not none

test "anything else isn't a command" {
  line = each(
    "",
    "join",
    "join a b",
    "join a 0",
    "join a +1",
    "join a 9223372036854775808",
    "join a 1 2",
    "join a\u{1b} 1",
    "join a\u{1b}",
    "join {"a".repeat(129)}",
    "report 0 1",
    "report -1 1",
    "report 9223372036854775808 1",
    "report 1",
    "report 1 1e999",
    "status now",
  )
  expect parse(line) is none
}

test "a name may hold any printable ASCII character but a space, and no other" {
  for code in 0..=255 {
    name = "a{Char(u8(code))}b"
    expect (parse("join {name}") == :join(name, none)) == (33 <= code <= 126)
  }
}

fn number_at(line: Str, index: Int) -> F64? { parse_loss(try line.words().get(index)) }

fn is_same(a: F64, b: F64) -> Bool { a == b or (a.is_nan() and b.is_nan()) }

test "a loss reads back from a report, the status and the history, to the last bit" (loss: F64) {
  status = Status { step: 1, rate: 1.0, best: loss, live_count: 0, report_count: 0, awaited: [] }
  step = Step { rate: 1.0, loss, worker_count: 1, outcome: :stalled }
  expect parse("report 1 {loss}") is some(:report(1, reported)) and is_same(reported, loss)
  expect number_at(format(:status(status)), 6) is some(best) and is_same(best, loss)
  expect number_at(format(:history(1, [step])), 5) is some(mean) and is_same(mean, loss)
}

test "a rate reads back from every reply, to the last bit" (rate: Rate) {
  status = Status { step: 1, rate, best: none, live_count: 0, report_count: 0, awaited: [] }
  step = Step { rate, loss: 1.0, worker_count: 1, outcome: :stalled }
  expect number_at(format(:rate(1, rate)), 2) == rate
  expect number_at(format(:status(status)), 4) == rate
  expect number_at(format(:history(1, [step])), 3) == rate
}
