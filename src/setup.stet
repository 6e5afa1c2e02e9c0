// The file that describes the marketplace.
import json { Json }

pub type Names = Set<Text>
  where not it.is_empty() and not it.has(""), "needs names, none of them empty"

// A listing whose category is already known.
pub data Question { text: Text, category: Text, seller: Text? = none }

pub data Setup { categories: Names, supervisors: Names, questions: List<Question> = [] }
  where questions.all(question => categories.has(question.category)),
    "each question's category has to be one of the categories",
    // A reviewer only sees the text, so a second copy would count one answer twice.
    Set.of(questions.map(question => copy question.text)).size == questions.size,
    "no two questions may have the same text"

pub Setup is Json
