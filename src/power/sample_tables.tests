// Rating tables with round numbers, which several modules' tests share.
import json
import ./ratings { Tables }

const source = `
  {
    "breaker_percent": 80,
    "max_drop_percent": 5,
    "connectors": {
      "cam": {"amps": 400, "phases": [3]},
      "pin": {"amps": 20, "phases": [1, 2]},
      "edison": {"amps": 15, "phases": [1]}
    },
    "deratings": {
      "rubber": {
        "ambient_c": [{"up_to": 30, "percent": 100}, {"up_to": 40, "percent": 90}],
        "bundle": [{"up_to": 1, "percent": 100}, {"up_to": 6, "percent": 50}]
      }
    },
    "cable_types": {
      "feeder": {"amps": 100, "ohms_per_1000": 0.2, "derating": "rubber", "plug": "cam", "socket": "cam"},
      "pin": {"amps": 25, "ohms_per_1000": 2, "derating": "rubber", "plug": "pin", "socket": "pin"},
      "twofer": {
        "amps": 25, "ohms_per_1000": 2, "derating": "rubber", "plug": "pin", "socket": "pin", "sockets": 2
      },
      "adapter": {"amps": 25, "ohms_per_1000": 2, "derating": "rubber", "plug": "edison", "socket": "pin"}
    },
    "fixture_types": {
      "lamp": {
        "plug": "pin", "watts": 1200, "idle_watts": 0, "power_factor": 1, "min_volts": 110, "max_volts": 125
      },
      "led": {
        "plug": "pin", "watts": 600, "idle_watts": 60, "power_factor": 1, "min_volts": 100, "max_volts": 240
      }
    }
  }
  `

// At 120 V, a lamp draws 10 A, and an led draws 5 A, or 0.5 A while it's dark.
pub fn sample_tables() -> Tables { json.decode_strict<Tables>(source) }
