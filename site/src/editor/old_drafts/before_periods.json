{
  "source": "Month,Trees\n2025-01,1\n2026-01,2",
  "draft": {
    "roles": { "Month": { "kind": "date" }, "Trees": { "kind": "count" } },
    "blocks": [{ "id": 1, "content": { "question": { "measure": "Trees", "summary": "total" } } }]
  }
}
