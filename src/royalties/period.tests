fn days_of(text: Str) -> Text? {
  period = try Period.read(text)
  "{Date.from_day_number(period.first)} {Date.from_day_number(period.last)}"
}

expect days_of("2025-06-30") == "2025-06-30 2025-06-30"
expect days_of("2024-02") == "2024-02-01 2024-02-29"
expect days_of("2025-02") == "2025-02-01 2025-02-28"
expect days_of("0000-Q1") == "0000-01-01 0000-03-31"
expect days_of("2025-Q2") == "2025-04-01 2025-06-30"
expect days_of("2025-Q3") == "2025-07-01 2025-09-30"
expect days_of("9999-Q4") == "9999-10-01 9999-12-31"

expect days_of(each("", "2025", "2025-6", "2025-13", "2025-02-29", "2025-06-30T00:00")) is none

expect days_of(
  each("2025-Q0", "2025-Q5", "2025-q2", "2025-Q02", "25-Q2", "+025-Q2", "2025Q2", "é25-Q2")
) is none
