expect parse_point("06:00,512340.5,-0.25") == Point { x: 51234050, y: -25 }
expect parse_point("06:00, 1 , 2\r") == Point { x: 100, y: 200 }
expect parse_point(",1,2,3.7 V,resting") == Point { x: 100, y: 200 }
expect parse_point("t,10000000,-10000000") == Point { x: 1_000_000_000, y: -1_000_000_000 }

test "a line with no exact position is refused" {
  line = each(
    "",
    "t",
    "t,1",
    "t,1,",
    "t,,1",
    "t,a,1",
    "t,nan,1",
    "t,1.234,1",
    "t,1,10000000.01",
    "t,-10000000.01,1",
    "t,1e999,1",
  )
  expect parse_point(line) is none
}

test "every point reads back" (point: Point) {
  expect parse_point("t,{Metres.units(point.x)},{Metres.units(point.y)}") == point
}

expect parse_point(`"Jan 7, 2027",1,2`) == Point { x: 100, y: 200 }

expect layout_of(each("a,1,2,", `a,1,2,5"`, `5",1,2,6"`, `a,1,2, "b, ""c, d"", e"`)).column_count
  == 4

expect layout_of(`a,1,2,"never, closed`).column_count == 5

test "blank lines and missed fixes are skipped" {
  expect is_skipped(each("", "\r", " \t \r"))
  expect is_skipped(each("06:05,,", ",,", "t, ,\t\r", "t,,,no fix", "1,,,2,3", `"Jan 7, 2027",,`))
}

test "no other bad line is skipped" {
  expect not is_skipped(
    each("3", "3,", ",", " , \r", "t,-,-", `t,"",""`, `"t,,"`, "\u{0}", "t,,\u{0}")
  )
}

test "a line with a position, or half of one, isn't skipped" (point: Point) {
  (x, y) = (Metres.units(point.x), Metres.units(point.y))
  position = each("{x},{y}", "{x},", ",{y}", "{x}")
  expect not is_skipped("{each("", "t", `"t,,,"`)},{position}{each("", "\r", ",,")}")
}

expect begins_with_time_x_y(each("time,x,y", "time, x, y\r", "time,x,y,volts"))
expect not begins_with_time_x_y(each("", "time,lat,lon", "time,y,x", "time,x", "06:00,1,2"))
