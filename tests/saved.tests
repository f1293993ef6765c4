// What a caller sees when it keeps tours inside its own JSON records.

import json { Json }
import tours
import ./helpers { distance }

data Record is Json { tour: tours.Tour }

// README.md shows these, for records that were saved without running totals.
data OldTour { order: List<Int>, cost: Int, guarantee: tours.Guarantee }
data OldRecord is Json { tour: OldTour }

const saved = `{"tour":{"order":[0,1,3,4,2],"cost":18,"guarantee":"optimal",`
  + `"running_totals":["0","6","8","11","15"]}}`

const saved_without_totals = `{"tour":{"order":[0,1,3,4,2],"cost":18,"guarantee":"optimal"}}`

test "a tour is saved with its running totals in quotes, and loads as the same tour" {
  tour = tours.find([3, 9, 0, 7, 4], distance, :round_trip)
  expect json.encode(Record { tour }) == saved
  expect json.decode<Record>(saved).tour == tour
}

test "a tour without running totals is refused" {
  expect json.decode<Record>(saved_without_totals) fails json.Error {
    path: "tour.running_totals",
    ..,
  }
}

test "the order, total and guarantee can be read with or without running totals" {
  expect json.decode<OldRecord>(each<Str>(saved, saved_without_totals)).tour
    == OldTour { order: [0, 1, 3, 4, 2], cost: 18, guarantee: :optimal }
}

test "running totals beyond an Int are saved exactly, and load again" {
  huge = Int.max_value()
  tour = tours.find([0, 1, 2], (_, to) => if to == 0 { -huge } else { huge }, :round_trip, 0)
  text = `{"tour":{"order":[0,1,2],"cost":9223372036854775807,"guarantee":"locally_optimal",`
    + `"running_totals":["0","9223372036854775807","18446744073709551614"]}}`
  expect json.encode(Record { tour }) == text
  expect json.decode<Record>(text).tour == tour
}

test "a tour of no items is saved, and loads again" {
  tour = tours.find(List<Int>(), (_, _) => 1, :round_trip, 0)
  text = `{"tour":{"order":[],"cost":0,"guarantee":"optimal","running_totals":[]}}`
  expect json.encode(Record { tour }) == text
  expect json.decode<Record>(text).tour == tour
}
