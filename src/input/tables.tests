import ../wind { Reading }

fn readings(rows: Str) -> List<Reading> { read_wind("time,speed,direction\n{rows}", 10).readings }

test "wind rows become readings, and 360 degrees is north" {
  expect readings("1970-01-01T00:10Z,7.5,360\n1970-01-01T00:00Z,98.994,247.5\n") == [
    Reading { from: 0, to: 10, speed: 98.99, direction: 247 },
    Reading { from: 10, to: 20, speed: 7.5, direction: 0 },
  ]
}

test "every speed and direction is read as written, and a fraction of a degree is dropped" {
  for degrees in 0..360 {
    speed = Speed.units(degrees * 98_99 / 359)
    expect readings("1970-01-01T00:00Z,{speed},{degrees}.99\n")
      == [Reading { from: 0, to: 10, speed, direction: degrees }]
  }
}

test "a word for missing data isn't taken for calm, or for north" {
  word = each("NaN", "NA", "null", "-", "x")
  expect readings("1970-01-01T00:00Z,{each("{word},90", "5,{word}")}\n") fails Invalid { .. }
}

test "an empty cell is a missing value" {
  expect readings("1970-01-01T00:00Z,,90\n1970-01-01T00:10Z,0,\n")
    == [Reading { from: 10, to: 20, speed: 0, direction: none }]
}

test "a logger's code for missing data isn't taken for wind" {
  values = each(
    "-999,90",
    "999.9,90",
    "120.01,90",
    "120,90",
    "99,90",
    "99,",
    "98.999,90",
    "5,-3",
    "5,360.01",
  )
  expect readings("1970-01-01T00:00Z,{values}\n") fails Invalid { .. }
}

test "records that disagree are named by their time" {
  expect readings("2024-01-01T12:00Z,5,90\n2024-01-01T13:00+01:00,6,90\n") fails Invalid {
    message: "two records for 2024-01-01T12:00Z disagree",
  }
}

fn cars(hours: Int, last_row: Str = "") -> Text {
  rows = List<Text>.filled_by(hours, hour => "car,{hour},{hour * 10},{hour}.5\n")
  "class,hour,workday,holiday\n{rows.reversed().join("")}{last_row}"
}

test "traffic is read by class and hour, in any order" {
  traffic = read_traffic(cars(24))
  expect traffic.keys() == ["car"]
  expect traffic.get("car").map(car => "{car.workday[7]} {car.holiday[23]}") == "70.00 23.50"
}

test "each class has each hour exactly once" {
  expect read_traffic(cars(0)) fails Invalid { message: "there are no rows of traffic" }
  expect read_traffic(cars(23)) fails Invalid { message: "'car' has no row for hour 23" }
  expect read_traffic(cars(24, "car,7,1,1")) fails Invalid {
    message: "line 26: 'car' already has a row for hour 7",
  }

  expect read_traffic(cars(24, "car,24,1,1")) fails Invalid {
    message: "line 26: hour is '24', but has to be from 0 to 23",
  }

  expect read_traffic(cars(23, each("car,23,,1", "car,23,1,1000000.01"))) fails Invalid { .. }
}

test "a class has a name, and may have up to a million vehicles an hour" {
  expect read_traffic(cars(24, ",0,1,1")) fails Invalid {
    message: "line 26: class is '', but has to be a name",
  }

  expect read_traffic(cars(23, "car,23,1000000,0")).get("car")?.workday[23] == 1_000_000
}

test "a cancellation ends after it starts" {
  expect read_cancellations("from,to,reason\n1970-01-01T01:00+01:00,1970-01-01T00:40Z,wind\n")
    == [Period { from: 0, to: 40 }]
  expect read_cancellations("from,to\n") == []
  expect read_cancellations("from,to\n1970-01-01T00:40Z,1970-01-01T00:40Z\n") fails Invalid { .. }
}

test "1.200 vehicles in a Norwegian spreadsheet isn't taken for 1.2" {
  expect read_traffic(cars(23, "car,23,1.200,0").replace(",", ";")) fails Invalid {
    message: "line 25: workday is '1.200', but has to be without a mark between its thousands, "
      + "or have at most two decimals",
  }
}

test "a comma in a number between commas is no mark at all" {
  expect read_traffic(cars(23, `car,23,"1,200",0`)) fails Invalid {
    message: "line 25: workday is '1,200', but has to be from 0 to 1000000 vehicles",
  }
}

// The ways that a table is written. One with tabs may come from either kind of computer.
table Style    | separator: Str | decimal_mark: Str | thousands_mark: Str {
  english      | ","            | "."               | ","
  norwegian    | ";"            | ","               | "."
  spaced       | ";"            | ","               | " "
  english_tabs | "\t"           | "."               | ","
  nordic_tabs  | "\t"           | ","               | "."
}

// Returns none if the table is refused.
fn flow_in(style: Style, cell: Str) -> Flow? {
  text = cars(23, "car,23,CELL,0").replace(",", style.separator).replace("CELL", "\"{cell}\"")
  traffic = read_traffic(text) catch _ { return none }
  traffic.get("car")?.workday[23]
}

type Vehicles = Int where 0 <= it < 1_000_000
type Hundredths = Int where 0 <= it < 100

test "however its thousands are marked, traffic is read as it was meant or is refused" (
  style: Style,
  vehicles: Vehicles,
  hundredths: Hundredths?,
) {
  meant = Flow.units(100 * vehicles + (hundredths else 0))
  fraction = hundredths.map(known => "{style.decimal_mark}{known.zero_pad(2)}") else ""
  expect flow_in(style, "{vehicles}{fraction}") == meant

  grouped = vehicles.with_commas().replace(",", style.thousands_mark)
  if flow_in(style, "{grouped}{fraction}") is some(found) { expect found == meant }
}

test "three decimals are read wherever they can't be thousands" {
  expect flow_in(:english, "1.234") == 1.23 and flow_in(:norwegian, "1,234") == 1.23
  style = each(Style.all)
  expect flow_in(style, "0.125") == 0.12 and flow_in(style, "1234.567") == 1234.56
  expect flow_in(style, "1.2345") == 1.23
}

// Returns none if the table is refused.
fn speed_in(style: Style, cell: Str) -> RecordedSpeed? {
  text = "time,speed,direction\n1970-01-01T00:00Z,CELL,90\n".replace(",", style.separator)
  wind = read_wind(text.replace("CELL", cell.replace(".", style.decimal_mark)), 10) catch _ {
    return none
  }

  wind.readings[0].speed
}

type Units = Int where 0 <= it <= 99_00

// Millionths of a metre per second, by which a speed is written too low or too high.
type Noise = Int where -5000 <= it < 5000

test "a speed is read as the nearest hundredth, a half up, and refused if that's 99" (
  style: Style,
  units: Units,
  noise: Noise,
  later_digits: u64?,
) {
  millionths = max(10_000 * units + noise, 0)
  written = "{millionths / 1_000_000}.{(millionths % 1_000_000).zero_pad(6)}"
    + (later_digits.map(digits => "{digits}") else "")
  expect speed_in(style, written) == RecordedSpeed.of(Speed.units(units))
}

test "every speed that has been through a 32-bit float is read as it was measured" {
  for units in 0..99_00 {
    exported = F64(F32(F64(units) / 100.0)).to_fixed(15)
    expect speed_in(:english, exported) == Speed.units(units)
  }
}
