{
  "duration": 420,
  "radio": {"loss": 5, "handover_loss": 10},
  "colony": {"position": {"x": 2000, "y": 0}},
  "posts": [
    {"position": {"x": 0, "y": 0}, "sentry": true},
    {"position": {"x": 400, "y": 0}},
    {"position": {"x": 800, "y": 0}},
    {"position": {"x": 1200, "y": 0}},
    {"position": {"x": 1600, "y": 0}},
    {"position": {"x": 2000, "y": 0}}
  ],
  "birds": [
    {"route": [
      {"time": 0, "position": {"x": 0, "y": 300}},
      {"time": 80, "position": {"x": 1000, "y": -300}},
      {"time": 150, "position": {"x": 2000, "y": 0}}]},
    {"route": [
      {"time": 1, "position": {"x": 0, "y": -300}},
      {"time": 81, "position": {"x": 1000, "y": 300}},
      {"time": 180, "position": {"x": 2000, "y": 0}}]},
    {"route": [
      {"time": 240, "position": {"x": 0, "y": 0}},
      {"time": 390, "position": {"x": 2000, "y": 0}}]}
  ],
  "crashes": [{"post": 2, "down": {"from": 305, "until": 420}}]
}
