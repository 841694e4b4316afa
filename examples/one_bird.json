{"duration": 120,
 "colony": {"position": {"x": 800, "y": 0}},
 "posts": [{"position": {"x": 0, "y": 0}, "sentry": true},
           {"position": {"x": 400, "y": 0}},
           {"position": {"x": 800, "y": 0}}],
 "birds": [{"route": [{"time": 0, "position": {"x": 0, "y": 0}},
                      {"time": 60, "position": {"x": 800, "y": 0}}]}]}
