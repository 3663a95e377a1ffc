{
  "units": "metric",
  "wall": {
    "width": 4000,
    "height": 2400,
    "weight_limit": 10.00
  },
  "studs": [
    {
      "center": 1000,
      "width": 38
    },
    {
      "center": 1400,
      "width": 38
    }
  ],
  "areas": [],
  "pictures": [
    {
      "number": 1,
      "name": "Rossi family",
      "frame": {
        "width": 700,
        "height": 500,
        "weight": 25.00,
        "hardware": {
          "cleat": {
            "length": 600,
            "screws_below": 15
          }
        },
        "drop": 60,
        "hook_offset": 0
      },
      "left": 850,
      "bottom": 1150
    }
  ]
}
