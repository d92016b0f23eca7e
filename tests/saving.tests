// Writes the package's values as JSON and reads them back, in records of a caller's own.
import json { Json }
import makeorder {
  BadContactNumber, BandStep, ContactSet, Margin, Pin, Refusal, Step, band, margins, sweep_pins,
}
import ./answers { describe_band, too_many_contacts }
import ./designs { largest }

data Variant is Json { unfitted: ContactSet }

data Saved is Json {
  pins: List<Pin>,
  unfitted: ContactSet,
  stroke: List<Step>,
  band: List<BandStep>,
  report: List<Margin>,
  refusal: Refusal?,
  bad_number: BadContactNumber?,
}

data Row is Json { row: Margin }

data Drawing is Json { pin: Pin }

const pins = [Pin.ground(200, 600), Pin.signal(800, 500, ground: 0)]

fn expect_written_as<T: Json + Owned + Equal>(value: T, text: Str) {
  expect json.encode(value) == text
  expect json.decode<T>(text) == value
}

test "a set is written as its numbers, lowest first" {
  expect_written_as(ContactSet.of([127, 2, 64]), "[2,64,127]")
  expect_written_as(ContactSet {}, "[]")
  expect_written_as(Variant { unfitted: ContactSet.of([2]) }, `{"unfitted":[2]}`)
}

test "a set is read from numbers in any order, with repeats" {
  expect json.decode<ContactSet>("[127,2,2]").numbers() == [2, 127]
}

test "a set's numbers are read as any Int is" {
  expect json.decode<ContactSet>("[1.0]").numbers() == [1]
  expect json.try_decode<ContactSet>("[1e2]") is none
}

test "a list with anything but whole numbers from 0 to 127 is rejected" {
  item = each("128", "-1", "1.5", "null", `"1"`, "true", "[1]", "18446744073709551617")
  expect json.try_decode<ContactSet>("[{item}]") is none
  expect json.decode<Variant>("\{\"unfitted\":[5,{item}]}") fails json.Error { .. }
}

test "a number that's out of range is reported with its field" {
  expect json.decode<Variant>(`{"unfitted":[5,128]}`) fails problem
    and "{problem}" == `"unfitted": must have only numbers from 0 to 127`
}

test "a rejected number is written as its field" {
  expect ContactSet.from_numbers([3, 200]) fails bad and bad.number == 200
  expect_written_as(BadContactNumber { number: 200 }, `{"number":200}`)
}

test "a pin is written as its contact and its tolerance" {
  expect_written_as(
    Drawing { pin: Pin.ground(200, 600, early: 25) },
    `{"pin":{"contact":{"touch_depth":200,"wipe":600,"role":"ground"},"early":25,"late":0}}`,
  )

  expect_written_as(
    Drawing { pin: Pin.signal(850, 500, ground: 0, late: 10) },
    `{"pin":{"contact":{"touch_depth":850,"wipe":500,"role":{"signal":0}},"early":0,"late":10}}`,
  )
}

test "a pin's missing tolerance is read as 0" {
  text = `{"pin":{"contact":{"touch_depth":200,"wipe":600,"role":"ground"}}}`
  expect json.decode<Drawing>(text).pin == Pin.ground(200, 600, early: 0, late: 0)
}

test "steps and rows are written as their fields" {
  expect_written_as(sweep_pins(pins).insertion[1], `{"depth":800,"touching":[0,1],"wiped":[0]}`)
  expect_written_as(
    band(pins).insertion[0],
    `{"depth":200,"may_be_touching":[0],"surely_touching":[0],"may_be_wiped":[],"surely_wiped":[]}`,
  )

  expect_written_as(
    Row { row: margins(pins)[0] },
    `{"row":{"signal":1,"ground":0,"drawn":0,"worst":0}}`,
  )
}

test "a missing set is empty in a band's step, and is rejected in a stroke's" {
  step = json.decode<BandStep>(`{"depth":5,"may_be_touching":[1]}`)
  expect describe_band(step) == "5: [1], [], [], []"
  expect json.try_decode<Step>(`{"depth":5,"touching":[1]}`) is none
}

test "a refusal is written as its kind and its fields" {
  (design, text) = each(
    (
      [pins[0], Pin.signal(650, 500, ground: 0)],
      `{"early_signal":{"signal":1,"ground":0,"shortfall":150}}`,
    ),
    ([pins[0], Pin.signal(800, 500, ground: 9)], `{"not_a_ground":{"signal":1,"ground":9}}`),
    ([pins[0], Pin.ground(10, -1)], `{"bad_length":{"contact":1}}`),
  )

  expect sweep_pins(design) fails refusal and json.encode(refusal) == text
  expect sweep_pins(design) fails refusal and json.decode<Refusal>(text) == refusal
}

test "the refusal of too many contacts is written with their count" {
  expect sweep_pins(List.filled(129, pins[0])) fails refusal and refusal == too_many_contacts(129)
  expect_written_as(too_many_contacts(129), `{"too_many_contacts":{"count":129}}`)
}

test "a record of anything that the package takes or gives reads back the same" (saved: Saved) {
  expect json.decode<Saved>(json.encode(saved)) == saved
}

test "the largest design's stroke and band read back the same" {
  stroke = sweep_pins(largest()).insertion
  expect json.decode<List<Step>>(json.encode(stroke)) == stroke

  steps = band(largest()).insertion
  expect json.decode<List<BandStep>>(json.encode(steps)) == steps
}
