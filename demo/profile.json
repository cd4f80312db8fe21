{
  "stop": "STOP",
  "stopped": "STOPPED*",
  "steps": [1, 5, 20],
  "moves": [
    {"name": "left", "key": "left", "start": "MOVE LEFT", "started": "MOVING LEFT", "speed": 50},
    {"name": "right", "key": "right", "start": "MOVE RIGHT", "started": "MOVING RIGHT", "speed": 50},
    {"name": "out", "key": "up", "start": "MOVE OUT", "started": "MOVING OUT", "speed": 50},
    {"name": "in", "key": "down", "start": "MOVE IN", "started": "MOVING IN", "speed": 50},
    {"name": "raise", "key": "w", "start": "MOVE UP", "started": "MOVING UP", "speed": 20},
    {"name": "lower", "key": "s", "start": "MOVE DOWN", "started": "MOVING DOWN", "speed": 20}
  ]
}
