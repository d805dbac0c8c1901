// The routes that a voyage can take. The ports' time zones are real, and the rest is made up.

pub table DayKind | title: Str {
  sea             | "Sea day"
  docked          | "Docked port"
  tender          | "Tender port"
  late            | "Late sailing"
  turnaround      | "Turnaround"
}

// `zone` is how many hours the ship's clocks are ahead of UTC that day.
pub data Stop { place: Text, kind: DayKind, zone: Int }

pub data Route { name: Text, stops: List<Stop> }

fn sea(zone: Int) -> Stop { Stop { place: "At sea", kind: :sea, zone } }

fn port(place: Str, kind: DayKind, zone: Int) -> Stop { Stop { place, kind, zone } }

pub const routes: List<Route> = [
  Route {
    name: "Mediterranean",
    stops: [
      sea(1), port("Lisbon", :turnaround, 1), port("Cádiz", :docked, 2),
      port("Málaga", :docked, 2), sea(2), port("Ibiza", :late, 2), port("Menorca", :tender, 2),
      sea(2), port("Genoa", :turnaround, 2), port("Elba", :docked, 2), sea(2),
      port("Corfu", :docked, 3), port("Santorini", :tender, 3), port("Mykonos", :late, 3),
      sea(3), port("Piraeus", :turnaround, 3), sea(2), port("Valletta", :late, 2),
      port("Tunis", :docked, 1), port("Trapani", :tender, 2), sea(2),
    ],
  },
  Route {
    name: "Baltic",
    stops: [
      sea(1), port("Dover", :turnaround, 1), port("Bruges", :docked, 2), sea(2),
      port("Oslo", :late, 2), port("Skagen", :tender, 2), port("Aarhus", :docked, 2), sea(2),
      port("Kiel", :turnaround, 2), port("Rønne", :tender, 2), sea(2), port("Riga", :late, 3),
      port("Tallinn", :docked, 3), port("Helsinki", :docked, 3), sea(2),
      port("Stockholm", :turnaround, 2), port("Visby", :tender, 2), port("Klaipėda", :late, 3),
      port("Gdańsk", :docked, 2), sea(2), sea(2),
    ],
  },
  Route {
    name: "Caribbean",
    stops: [
      sea(-5), port("Miami", :turnaround, -5), sea(-5), port("Cozumel", :late, -5),
      port("Belize", :tender, -6), port("Roatán", :docked, -6), sea(-5), sea(-5),
      port("Colón", :turnaround, -5), port("Cartagena", :late, -5), port("Aruba", :docked, -4),
      port("Bonaire", :docked, -4), sea(-4), port("St Barts", :tender, -4),
      port("Tortola", :docked, -4), port("San Juan", :turnaround, -4), port("Samaná", :tender, -4),
      port("Grand Turk", :late, -5), sea(-5), port("Nassau", :docked, -5), sea(-5),
    ],
  },
]
