{
  "source": "Ward,Trees\nNorth,1\nTotal,1",
  "draft": {
    "roles": {
      "Ward": {
        "kind": "category",
        "unit": "",
        "is_day_first": false,
        "is_equal_by_chance": false,
        "per": "hundred"
      },
      "Trees": { "kind": "count" }
    }
  }
}
