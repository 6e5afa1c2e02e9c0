// Helpers that write the command's input, and pick its events apart.
import json

pub const marketplace = `{"categories":["home","toys","books"],"supervisors":["sue","tom"]}`

pub fn known_question(text: Str, category: Str, seller: Str? = none) -> Text {
  fields = json.object().put("text", text).put("category", category)
  if seller is some(name) { fields.put("seller", name).finish() } else { fields.finish() }
}

pub fn marketplace_asking(questions: [Text]) -> Text {
  marketplace.replace("]}", `],"questions":[` + questions.join(",") + "]}")
}

// A marketplace whose known questions are Q0, Q1 and so on. Each one's answer is books.
pub fn marketplace_with_questions(count: Int) -> Text {
  marketplace_asking(List.filled_by(count, i => known_question("Q{i}", "books")))
}

pub const bookcase = `{"id":"L1","seller":"sam","text":"Oak bookcase"}`
pub const oak = `{"id":"L1","seller":"sam","text":"Oak"}`
pub const kite = `{"id":"L2","seller":"sam","text":"Red kite"}`
pub const shelf = `{"id":"L3","seller":"sam","text":"Pine shelf"}`

pub fn text_of(lines: [Text]) -> Text { lines.map(line => "{line}\n").join("") }

pub fn listing_line(id: Str, seller: Str, text: Str) -> Text {
  json.object().put("id", id).put("seller", seller).put("text", text).finish()
}

// A file of Sam's listings, whose ids count up from L1, or from `first`.
pub fn listing_lines(count: Int, first: Int = 1, text: Str = "Atlas") -> Text {
  text_of(List.filled_by(count, i => listing_line("L{first + i}", "sam", text)))
}

pub fn ready(reviewer: Str) -> Text {
  json.object().put("type", "ready").put("reviewer", reviewer).finish()
}

pub fn leave(reviewer: Str) -> Text {
  json.object().put("type", "leave").put("reviewer", reviewer).finish()
}

pub fn vote(reviewer: Str, offer: Int, category: Str) -> Text {
  json.object()
    .put("type", "vote")
    .put("reviewer", reviewer)
    .put("offer", offer)
    .put("category", category)
    .finish()
}

pub fn ruling(supervisor: Str, listing: Str, category: Str, text: Str? = none) -> Text {
  fields = json.object()
    .put("type", "rule")
    .put("supervisor", supervisor)
    .put("listing", listing)
    .put("category", category)
  if text is some(seen) { fields.put("text", seen).finish() } else { fields.finish() }
}

pub fn disqualify(supervisor: Str, reviewer: Str) -> Text {
  json.object()
    .put("type", "disqualify")
    .put("supervisor", supervisor)
    .put("reviewer", reviewer)
    .finish()
}

pub fn text_edit(seller: Str, listing: Str, text: Str) -> Text {
  json.object()
    .put("type", "edit")
    .put("seller", seller)
    .put("listing", listing)
    .put("text", text)
    .finish()
}

// How a `refused` event begins, up to its reason.
pub fn refusal_start(line: Int, input: Str = "messages") -> Text {
  `{"type":"refused","input":"` + input + `","line":` + "{line}" + `,"reason":`
}

pub fn refusal(line: Int, reason: Str, input: Str = "messages") -> Text {
  refusal_start(line, input) + json.quote(reason) + "}"
}

pub fn fields_in(lines: [Text], event_type: Str, field: Str) -> List<Text> {
  lines
    .filter(line => json.parse(line).at("type").text() == event_type)
    .map(line => json.parse(line).at(field).text())
}

// For a generated number that has to be small.
pub type Digit = Int where 0 <= it <= 9
