{
  "source": "Month,Requests\n2026-01,110\n2026-02,110",
  "draft": {
    "roles": { "Month": { "kind": "date" }, "Requests": { "kind": "count" } },
    "blocks": [
      {
        "id": 1,
        "content": { "question": { "measure": "Requests", "summary": "total" } },
        "title": "Requests",
        "caption": "Two\nlines",
        "baseline": {
          "words": "Requests\nTwo\nlines",
          "used": 2,
          "faults": 0,
          "figures": [{ "label": "", "text": "200", "size": "200000000" }]
        }
      }
    ]
  }
}
