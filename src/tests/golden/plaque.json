{
  "units": "metric",
  "wall": {
    "width": 4000,
    "height": 2400,
    "weight_limit": 10.00
  },
  "studs": [],
  "areas": [],
  "pictures": [
    {
      "number": 1,
      "name": "Rossi family",
      "frame": {
        "width": 400,
        "height": 300,
        "weight": 2.00,
        "hardware": "sawtooth",
        "drop": 20,
        "hook_offset": 0
      },
      "left": 1000,
      "bottom": 1250,
      "caption": {
        "text": "1911",
        "width": 150,
        "height": 100,
        "side": "below",
        "gap": 50,
        "slide": 0,
        "screws_from_ends": 15
      }
    }
  ]
}
