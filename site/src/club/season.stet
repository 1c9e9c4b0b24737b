// The club's members, and the days that they fly.
import ../rules/day { Day }
import ../rules/flight { Flight }
import ../rules/glide { Wing }
import ../rules/pilot { Pilot }
import ../rules/space { meter }
import ../rules/task { Task, TurningPoint }
import ../rules/terrain { Terrain }
import ../rules/weather { Weather }
import ../rules/world { Wind, World }
import ./vale { abbey, boathouse, castle, quarry, viaduct, white_horse, windmill }

pub table Member | title: Str | glider: Str   | wing: Wing                            | color: Literal {
  ada            | "Ada"      | "Olympia"     | Wing { airspeed: 25, sink_rate: 105 } | "#d1342f"
  bram           | "Bram"     | "Prefect"     | Wing { airspeed: 22, sink_rate: 105 } | "#1c64d1"
  cleo           | "Cleo"     | "Grunau Baby" | Wing { airspeed: 20, sink_rate: 105 } | "#8a36c4"
  dev            | "Dev"      | "Weihe"       | Wing { airspeed: 27, sink_rate: 100 } | "#b95c00"
  elsa           | "Elsa"     | "Minimoa"     | Wing { airspeed: 24, sink_rate: 100 } | "#047a72"
  finn           | "Finn"     | "Kite"        | Wing { airspeed: 21, sink_rate: 100 } | "#c92a86"
}

pub data Entry { member: Member, points: List<TurningPoint> }

pub data Briefing { title: Text, outlook: Text, weather: Weather, entries: List<Entry> }

fn flies(member: Member, take points: List<TurningPoint>) -> Entry { Entry { member, points } }

pub const briefings: List<Briefing> = [
  Briefing {
    title: "First Saturday",
    outlook: "A light breeze, plenty of cloud and three short tasks. A day to learn on.",
    weather: Weather {
      wind: Wind { east: 2, south: -1 },
      cloudbase: 1600 * meter,
      strength: 360,
      lull: 10,
      seed: 2,
    },
    entries: [
      flies(:ada, [abbey, windmill]),
      flies(:bram, [viaduct, windmill]),
      flies(:cleo, [viaduct]),
    ],
  },
  Briefing {
    title: "Over the Edge",
    outlook: "The tasks lie beyond the hills. Cross them high, or go through the gap.",
    weather: Weather {
      wind: Wind { east: -2, south: 3 },
      cloudbase: 1600 * meter,
      strength: 360,
      lull: 14,
      seed: 10,
    },
    entries: [
      flies(:dev, [castle, boathouse, viaduct]),
      flies(:ada, [abbey, castle]),
      flies(:bram, [quarry]),
      flies(:cleo, [white_horse]),
    ],
  },
  Briefing {
    title: "Stiff Westerly",
    outlook: "Going east is easy and coming back is not. Every climb drifts you downwind.",
    weather: Weather {
      wind: Wind { east: 7 },
      cloudbase: 1700 * meter,
      strength: 420,
      lull: 12,
      seed: 7,
    },
    entries: [
      flies(:elsa, [boathouse, abbey]),
      flies(:ada, [quarry, white_horse]),
      flies(:bram, [white_horse, viaduct]),
      flies(:finn, [windmill, abbey]),
    ],
  },
  Briefing {
    title: "Low Ceiling",
    outlook: "Weak lift under a low sky. Hop from field to field, and go round the hills.",
    weather: Weather {
      wind: Wind { east: -2, south: -2 },
      cloudbase: 1350 * meter,
      strength: 320,
      lull: 10,
      seed: 4,
    },
    entries: [
      flies(:dev, [boathouse, castle]),
      flies(:elsa, [abbey, quarry]),
      flies(:bram, [windmill, white_horse]),
      flies(:finn, [abbey, viaduct]),
      flies(:cleo, [windmill]),
    ],
  },
  Briefing {
    title: "The Club Cup",
    outlook: "The best sky of the year, and everyone wants a long task. Launch the longest first.",
    weather: Weather {
      wind: Wind { east: 3, south: 3 },
      cloudbase: 1800 * meter,
      strength: 420,
      lull: 16,
      seed: 8,
    },
    entries: [
      flies(:ada, [castle, viaduct, quarry]),
      flies(:bram, [white_horse, abbey, viaduct]),
      flies(:cleo, [abbey, windmill, viaduct]),
      flies(:dev, [quarry, castle, boathouse, white_horse]),
      flies(:elsa, [boathouse, abbey, white_horse]),
      flies(:finn, [viaduct, castle, abbey]),
    ],
  },
]

// The day as it stands at noon, with everyone on the ground.
pub fn Briefing.begin(self, terrain: Terrain) -> Day {
  // Each pilot has their own glider and task, and flies in the wind and over the ground that's
  // shown.
  claim result.world.wind == @weather.wind and identical(result.world.terrain, terrain)
  claim result.pilots.size == @entries.size
  claim every i in 0..@entries.size {
    result.pilots[i].flight.wing == @entries[i].member.wing
      and identical(result.pilots[i].flight.world, result.world)
      and result.pilots[i].task.points == @entries[i].points
  }

  world = Frozen.of(World { terrain, wind: @weather.wind, fields: vale.fields })
  pilots = @entries.map(entry => Pilot(Flight(world, entry.member.wing), Task(entry.points)))
  Day(world, @weather.thermals(vale.corner), pilots)
}
