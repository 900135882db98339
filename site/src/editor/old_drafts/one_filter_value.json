{
  "source": "Month,Ward,Requests,Fixed,On-time rate,Population\n2025-03,North,10,5,50.0%,1000\n2025-03,South,30,27,90.0%,4000\n2025-03,East,60,30,50.0%,2000\n2026-03,North,20,18,90.0%,1100\n2026-03,South,25,20,80.0%,4100\n2026-03,East,55,11,20.0%,2300\n2026-03,,5,5,100.0%,\n2026-03,Total,105,54,51.4%,7500",
  "draft": {
    "roles": {
      "Month": { "kind": "date" },
      "Ward": { "kind": "category" },
      "Requests": { "kind": "count" },
      "Fixed": { "kind": "count" },
      "On-time rate": { "kind": "other" },
      "Population": { "kind": "snapshot" }
    },
    "blocks": [
      {
        "id": 1,
        "content": {
          "question": {
            "measure": "Requests",
            "summary": "total",
            "filter": { "column": "Ward", "value": "North" }
          }
        }
      }
    ]
  }
}
