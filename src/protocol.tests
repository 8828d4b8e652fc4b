expect parse("join host-3:0") == :join("host-3:0")
expect parse("report 12 1.5e-05") == :report(12, 0.000015)
expect parse("report 1 -2") == :report(1, -2.0)
expect parse("report 1 inf") == :report(1, F64.infinity())
expect parse("report 1 nan") is some(:report(1, loss)) and loss.is_nan()
expect parse("join {"a".repeat(128)}") is not none

test "anything else isn't a command" {
  line = each(
    "",
    "join",
    "join a b",
    "join a\u{1b}",
    "join {"a".repeat(129)}",
    "report 0 1",
    "report -1 1",
    "report 9223372036854775808 1",
    "report 1",
    "report 1 1e999",
    "status now",
  )
  expect parse(line) is none
}
