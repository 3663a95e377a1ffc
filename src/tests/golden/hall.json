{
  "units": "metric",
  "wall": {
    "width": 4000,
    "height": 2400,
    "weight_limit": 10.00
  },
  "studs": [
    {
      "center": 1000,
      "width": 38
    }
  ],
  "areas": [
    {
      "name": "Switch",
      "kind": "switch",
      "left": 257,
      "bottom": 1057,
      "width": 86,
      "height": 86,
      "clearance": 50
    },
    {
      "name": "Pipe",
      "kind": "hidden",
      "left": 3490,
      "bottom": 0,
      "width": 20,
      "height": 2400,
      "clearance": 0
    }
  ],
  "pictures": [
    {
      "number": 1,
      "name": "Rossi",
      "frame": {
        "width": 700,
        "height": 500,
        "weight": 12.50,
        "hardware": {
          "wire": {
            "span": 600,
            "length": 630,
            "spread": 0
          }
        },
        "drop": 150,
        "hook_offset": 25
      },
      "left": 650,
      "bottom": 1200,
      "caption": {
        "text": "Naples, 1911",
        "width": 150,
        "height": 100,
        "side": "below",
        "gap": 50,
        "slide": 0
      }
    },
    {
      "number": 2,
      "name": "Nguyễn",
      "frame": {
        "width": 400,
        "height": 300,
        "weight": 3.00,
        "hardware": {
          "d_rings": 300
        },
        "drop": 60,
        "hook_offset": 0
      },
      "left": 1800,
      "bottom": 1300,
      "group": {
        "id": 1,
        "spacing": {
          "direction": "row",
          "gap": 100,
          "alignment": "centers"
        }
      }
    },
    {
      "number": 3,
      "name": "Okafor",
      "frame": {
        "width": 200,
        "height": 300,
        "weight": 1.00,
        "hardware": "sawtooth",
        "drop": 20,
        "hook_offset": 0
      },
      "left": 2300,
      "bottom": 1300,
      "group": {
        "id": 1,
        "spacing": {
          "direction": "row",
          "gap": 100,
          "alignment": "centers"
        }
      }
    }
  ]
}
