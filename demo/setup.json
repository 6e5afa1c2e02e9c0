{
  "categories": ["books", "home", "toys"],
  "supervisors": ["sue"],
  "questions": [{"text": "Wooden train set", "category": "toys"}]
}
