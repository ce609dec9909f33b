// Prints a station's poster, and then prints it again for a day when engineering work closes a
// line.
import journeys { Call, Journey, Station, Time, Timetable, Train }

const stations: List<Station> = [
  Station { name: "Ashby", transfer_time: 2 * 60 },
  Station { name: "Junction", transfer_time: 5 * 60 },
  Station { name: "Seaton", transfer_time: 2 * 60 },
  Station { name: "Capital", transfer_time: 10 * 60 },
]

fn at(hour: Int, minute: Int) -> Time { (hour * 60 + minute) * 60 }

fn clock(time: Time) -> Text { "{(time / 3600).zero_pad(2)}:{(time / 60 % 60).zero_pad(2)}" }

fn normal_service() -> List<Train> {
  var trains = List<Train>()
  for hour in [7, 12, 17] {
    trains.push(Train {
      name: "stopper",
      calls: [
        Call("Ashby", none, at(hour, 0)),
        Call("Junction", at(hour, 20), at(hour, 21)),
        Call("Capital", at(hour + 1, 50), none),
      ],
    })

    trains.push(Train {
      name: "express",
      calls: [Call("Junction", none, at(hour, 25)), Call("Capital", at(hour + 1, 5), none)],
    })

    trains.push(Train {
      name: "coast train",
      calls: [Call("Junction", none, at(hour, 24)), Call("Seaton", at(hour, 55), none)],
    })
  }

  trains
}

fn describe(journey: Journey) -> Text {
  legs = journey.legs.map(leg => "{clock(leg.departs)} {leg.train} to {leg.to}")
  "{clock(journey.departs)} - {clock(journey.arrives)}  {legs.join(", then ")}"
}

fn print_poster(title: Str, trains: [Train]) {
  timetable = Timetable(stations, trains)
  poster = timetable.poster("Ashby")
  Console.print(title)
  for destination in ["Capital", "Seaton"] {
    Console.print("  To {destination}")
    for journey in poster.journeys_to(destination) { Console.print("    {describe(journey)}") }
  }
}

fn main() {
  trains = normal_service()
  print_poster("From Ashby", trains)
  print_poster("From Ashby, while the fast line is closed", trains.filter(t => t.name != "express"))
}
