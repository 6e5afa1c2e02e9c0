// The file that describes the marketplace.
import json { Json }

pub type Names = Set<Text>
  where not it.is_empty() and not it.has(""), "needs names, none of them empty"

pub data Setup { categories: Names, supervisors: Names }

pub Setup is Json
