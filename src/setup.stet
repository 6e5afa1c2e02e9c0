// The file that describes the marketplace.
import json { Json }

pub type Names = Set<Text>
  where not it.is_empty() and not it.has(""), "needs names, none of them empty"

// A listing whose category is already known.
pub data Question { text: Text, category: Text, seller: Text? = none }

pub data Setup { categories: Names, supervisors: Names }

pub Setup is Json
