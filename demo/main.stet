// A courier orders the day's stops and parcels, and a paint shop orders its jobs.

import tours { Pair }

data Stop { name: Str, x: F64, y: F64 }

// Costs are whole numbers, so choose a unit that's fine enough. Here kilometers become meters.
fn meters(from: Stop, to: Stop) -> Int {
  kilometers = ((from.x - to.x).powi(2) + (from.y - to.y).powi(2)).sqrt()
  (kilometers * 1000.0).round().to_int() else panic("a stop is off the map")
}

fn plan_deliveries() {
  stops = [
    Stop { name: "Depot", x: 0.0, y: 0.0 },
    Stop { name: "Mill", x: 4.0, y: 3.0 },
    Stop { name: "Bakery", x: 0.5, y: 2.0 },
    Stop { name: "Harbor", x: 5.0, y: -1.0 },
    Stop { name: "School", x: 2.0, y: 3.5 },
    Stop { name: "Clinic", x: 2.5, y: -0.5 },
  ]

  tour = tours.find(stops, meters, :round_trip)
  names = tour.order.map(at => stops[at].name)
  Console.print("{names.join(" > ")} and back: {tour.cost} m, {tour.guarantee.name}")
}

// Each parcel has to be collected before it's delivered.
fn plan_parcels() {
  stops = [
    Stop { name: "Depot", x: 0.0, y: 0.0 },
    Stop { name: "Mill", x: 4.0, y: 3.0 },
    Stop { name: "Bakery", x: 0.0, y: 3.0 },
    Stop { name: "Harbor", x: 4.0, y: 0.0 },
  ]

  flour = Pair { earlier: 1, later: 2 }
  bread = Pair { earlier: 2, later: 3 }
  tour = tours.find_with_pairs(stops, meters, :round_trip, [flour, bread])
  names = tour.order.map(at => stops[at].name)
  Console.print("{names.join(" > ")} and back: {tour.cost} m, {tour.guarantee.name}")
}

data Job { color: Str, darkness: Int }

// Going lighter takes a full wash, so the cost differs by direction.
fn changeover_minutes(from: Job, to: Job) -> Int {
  if to.darkness >= from.darkness { 5 } else { 15 + 3 * (from.darkness - to.darkness) }
}

fn plan_painting() {
  jobs = [
    Job { color: "red", darkness: 5 },  // This one is in the machine now, so it stays first.
    Job { color: "yellow", darkness: 2 },
    Job { color: "black", darkness: 9 },
    Job { color: "white", darkness: 0 },
    Job { color: "navy", darkness: 8 },
  ]

  tour = tours.find(jobs, changeover_minutes, :fixed_first)
  colors = tour.order.map(at => jobs[at].color)
  Console.print("{colors.join(" > ")}: {tour.cost} minutes of changeover, {tour.guarantee.name}")
}

fn main() {
  plan_deliveries()
  plan_parcels()
  plan_painting()
}
