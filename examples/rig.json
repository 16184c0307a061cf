{
  "name": "The Tempest",
  "tables": {
    "breaker_percent": 80,
    "max_drop_percent": 5,
    "connectors": {
      "camlock": {"amps": 400, "phases": [3]},
      "stage pin": {"amps": 20, "phases": [1]},
      "L6-20": {"amps": 20, "phases": [2]},
      "edison": {"amps": 15, "phases": [1]}
    },
    "deratings": {
      "rubber": {
        "ambient_c": [{"up_to": 30, "percent": 100}, {"up_to": 40, "percent": 82}, {"up_to": 50, "percent": 58}],
        "bundle": [{"up_to": 1, "percent": 100}, {"up_to": 3, "percent": 80}, {"up_to": 10, "percent": 50}]
      }
    },
    "cable_types": {
      "#2 feeder": {"amps": 140, "ohms_per_1000": 0.194, "derating": "rubber", "plug": "camlock", "socket": "camlock"},
      "12/3": {"amps": 25, "ohms_per_1000": 1.98, "derating": "rubber", "plug": "stage pin", "socket": "stage pin"},
      "twofer": {"amps": 25, "ohms_per_1000": 1.98, "derating": "rubber", "plug": "stage pin", "socket": "stage pin", "sockets": 2},
      "12/3 208": {"amps": 25, "ohms_per_1000": 1.98, "derating": "rubber", "plug": "L6-20", "socket": "L6-20"}
    },
    "fixture_types": {
      "750 W profile": {"plug": "stage pin", "watts": 750, "idle_watts": 0, "power_factor": 1, "min_volts": 110, "max_volts": 125, "lamp_volts": 115, "curve": [0, 47, 69, 86, 100]},
      "LED cyc": {"plug": "stage pin", "watts": 600, "idle_watts": 25, "power_factor": 0.95, "min_volts": 100, "max_volts": 240},
      "arc mover": {"plug": "L6-20", "watts": 1500, "idle_watts": 1300, "power_factor": 0.98, "min_volts": 200, "max_volts": 240, "curve": [100, 100]},
      "hazer": {"plug": "edison", "watts": 900, "idle_watts": 900, "power_factor": 1, "min_volts": 110, "max_volts": 125}
    }
  },
  "boxes": [
    {"name": "distro", "from": "feeder", "plug": "camlock", "amps": 200, "breaker": 100, "outlets": [
      {"name": "1", "phases": "A", "breaker": 20, "socket": "stage pin"},
      {"name": "2", "phases": "B", "breaker": 20, "socket": "stage pin"},
      {"name": "3", "phases": "C", "breaker": 20, "socket": "stage pin"},
      {"name": "4", "phases": "A", "breaker": 20, "socket": "stage pin"},
      {"name": "5", "phases": "B", "breaker": 20, "socket": "stage pin"},
      {"name": "6", "phases": "C", "breaker": 20, "socket": "stage pin"},
      {"name": "7", "phases": "AB", "breaker": 20, "socket": "L6-20"},
      {"name": "8", "phases": "C", "breaker": 15, "socket": "edison", "sockets": 2}
    ]}
  ],
  "cables": [
    {"name": "feeder", "type": "#2 feeder", "from": "company switch", "length": 50},
    {"name": "front run", "type": "12/3", "from": "distro/1", "length": 75, "bundle": 3},
    {"name": "front twofer", "type": "twofer", "from": "front run", "length": 3},
    {"name": "side run", "type": "12/3", "from": "distro/4", "length": 50, "bundle": 3},
    {"name": "side twofer", "type": "twofer", "from": "side run", "length": 3},
    {"name": "back run", "type": "12/3", "from": "distro/2", "length": 50, "bundle": 3, "ambient_c": 38},
    {"name": "back twofer", "type": "twofer", "from": "back run", "length": 3},
    {"name": "mover run", "type": "12/3 208", "from": "distro/7", "length": 100}
  ],
  "fixtures": [
    {"name": "front 1", "type": "750 W profile", "from": "front twofer", "channel": "1"},
    {"name": "front 2", "type": "750 W profile", "from": "front twofer", "channel": "1"},
    {"name": "side 1", "type": "750 W profile", "from": "side twofer", "channel": "2"},
    {"name": "side 2", "type": "750 W profile", "from": "side twofer", "channel": "2"},
    {"name": "back 1", "type": "750 W profile", "from": "back twofer", "channel": "3"},
    {"name": "back 2", "type": "750 W profile", "from": "back twofer", "channel": "3"},
    {"name": "cyc", "type": "LED cyc", "from": "distro/3", "channel": "4"},
    {"name": "mover", "type": "arc mover", "from": "mover run", "channel": "5"},
    {"name": "hazer", "type": "hazer", "from": "distro/8"}
  ],
  "show": {
    "tracking": false,
    "cues": [
      {"name": "1 storm", "levels": {"2": 100, "3": 100, "5": 100}},
      {"name": "2 island", "levels": {"1": 75, "2": 50, "4": 100}},
      {"name": "3 masque", "levels": {"1": 100, "2": 100, "4": 40}}
    ]
  }
}
