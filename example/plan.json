{
  "stope": "1240-7",
  "sender": "survey@mine.example",
  "designs": [
    {"name": "Smooth wall B", "limit": 0.3},
    {"name": "Production 89", "limit": 0.6}
  ],
  "bosses": [
    {"name": "Ana Reyes", "email": "ana@mine.example"},
    {"name": "Tom Okafor", "email": "tom@mine.example"}
  ],
  "walls": [
    {
      "name": "Footwall", "design": "Production 89", "boss": "Ana Reyes",
      "outward": [-1, 0, 0],
      "corners": [[5000, 8000, 1240], [5000, 8012, 1240], [5004, 8012, 1255], [5004, 8000, 1255]]
    },
    {
      "name": "Hanging wall", "design": "Smooth wall B", "boss": "Ana Reyes",
      "outward": [1, 0, 0],
      "corners": [[5006, 8000, 1240], [5006, 8012, 1240], [5010, 8012, 1255], [5010, 8000, 1255]]
    },
    {
      "name": "South end", "design": "Production 89", "boss": "Tom Okafor",
      "outward": [0, -1, 0],
      "corners": [[5000, 8000, 1240], [5006, 8000, 1240], [5010, 8000, 1255], [5004, 8000, 1255]]
    },
    {
      "name": "North end", "design": "Production 89", "boss": "Tom Okafor",
      "outward": [0, 1, 0],
      "corners": [[5000, 8012, 1240], [5006, 8012, 1240], [5010, 8012, 1255], [5004, 8012, 1255]]
    },
    {
      "name": "Back", "design": "Smooth wall B",
      "outward": [0, 0, 1],
      "corners": [[5004, 8000, 1255], [5010, 8000, 1255], [5010, 8012, 1255], [5004, 8012, 1255]]
    }
  ]
}
