{
  "days_to_publish": 2,
  "holidays": ["2026-04-03", "2026-04-21"],
  "recesses": [{"first": "2026-12-20", "last": "2027-01-06"}],
  "ignored_lines": ["Publicação Oficial do Tribunal"]
}
