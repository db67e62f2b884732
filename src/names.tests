import time

test "a typed path is tidied, and has to stay below a snapshot's top" {
  expect parse("./kunden//Müller/") == "kunden/Müller"
  expect parse(each("", ".", "./", "/kunden", "..", "kunden/../x")) fails BadPath { .. }
}

test "a folder doesn't cover a longer name beside it" {
  expect is_within(each("kunden/17", "kunden/17/a/b"), "kunden/17")
  expect not is_within(each("kunden/170", "kunden/17.pdf", "kunden"), "kunden/17")
}

test "a path is split at its last slash, and joined again" {
  expect split("a/b/c") == ("a/b", "c") and split("c") == ("", "c")
  expect join("a/b", "c") == "a/b/c" and join("", "c") == "c" and join("a", "") == "a"
}

test "line breaks and bytes that aren't UTF-8 are escaped" {
  expect show("Müller\n2 kept") == `Müller\x0a2 kept`
  expect show(system.decode_file_name(['M', 0xfc])) == `M\xfc`
  expect show(`M\xfc`) == `M\\xfc`
}

fn expect_order(snapshots: List<Text>) { expect in_series_order(snapshots.reversed()) == snapshots }

test "snapshots are ordered by the numbers and dates in their names" {
  expect_order(["2026-12-31", "2027-01-01", "2027-01-01T09", "2027-01-02"])
  expect_order(["daily.0", "daily.2", "daily.10", "weekly.0"])
  expect_order(["Stand 30.11.2026", "Stand 1.12.2026", "Stand 02.01.2027"])
}

test "a date may have leading zeros on some days and not on others" {
  expect_order(["01.12.2026", "2.12.2026", "03.12.2026"])
}

type Width = Int where 1 <= it <= 6

test "numbers count by value, however they're padded" (numbers: List<(u16, Width)>) {
  ordered = in_series_order(numbers.map(((value, width)) => "daily.{Int(value).zero_pad(width)}"))
  expect ordered.filter_map(name => name.trim_prefix("daily.").to_int())
    == numbers.map(number => Int(number.0)).sorted()
}

type Level = hourly | daily | weekly | monthly | yearly | alpha | beta | gamma | delta

test "rsnapshot's names go by level and number, after all others" (drawn: List<(Level, u16)>) {
  others: List<Text> = [
    "Daily.0", "daily", "daily.", "daily.0.old", "daily.1x", "daily.x", "zeta.0", "2027-01-01",
  ]
  rotated = drawn.sorted_by(((level, number)) => (Int(level), number))
  expect_order(others + rotated.map(((level, number)) => "{level.name}.{number}"))
}

// The ways to write a snapshot's day and time, and what may stand before them.
type DayStyle = dashes | dots | german | german_unpadded
type TimeStyle = left_out | one_number | each_part | hour_and_rest
type Joint = dot | dash | underscore

table Lead  | words: Str {
  nothing   | ""
  word      | "Stand "
  level     | "daily."
  number    | "srv.7."
  long      | "srv.1234."
  product   | "sql2019-"
  fixed_day | "31.12.2025."
}

type Minute = Int where 0 <= it < 60 * 24
type DayNumber = Int where 0 <= it < 800

fn written(day: DayNumber, style: DayStyle) -> Text {
  date = time.Date { year: 2026, month: 1, day: 1 }.plus_days(day) else panic("it's by 2028")
  match style {
    :dashes => "{date}"
    :dots => "{date}".replace("-", ".")
    :german => "{Int(date.day).zero_pad(2)}.{Int(date.month).zero_pad(2)}.{date.year}"
    :german_unpadded => "{date.day}.{date.month}.{date.year}"
  }
}

fn written_time(minute: Minute, style: TimeStyle, joint: Joint) -> Text {
  (hours, minutes) = ((minute / 60).zero_pad(2), (minute % 60).zero_pad(2))
  sign = [".", "-", "_"][Int(joint)]
  match style {
    :left_out => ""
    :one_number => "{sign}{hours}{minutes}"
    :each_part => "{sign}{hours}.{minutes}.00"
    :hour_and_rest => "{sign}{hours}.{minutes}00"
  }
}

test "snapshots are in the order of time, however their day and time are written" (
  times: List<(DayNumber, Minute)>,
  lead: Lead,
  day_style: DayStyle,
  time_style: TimeStyle,
  joint: Joint,
) {
  expect_order(times.sorted().map(((day, minute)) => {
    "{lead.words}{written(day, day_style)}{written_time(minute, time_style, joint)}"
  }))
}
