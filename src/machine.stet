// The parts from all of the files, which the user picks by name.
import ./mesh { Mesh, Part }
import ./obj
import ./pattern { Pattern }
import ./pixel { PartId }
import ./stl

pub type Machine { pub readonly parts: List<Part> = [], ids: Map<Text, PartId> = Map() }

pub data RepeatedName { name: Text }

pub fn Machine.new() -> Machine { Machine {} }

// A file is read as OBJ unless its name ends in .stl.
pub fn Machine.add_file(edit self, path: Str, contents: [u8]) {
  (stem, extension) = (path.cut_last('/').1 else path).cut_last('.')
  is_stl = (extension else "").equals_no_case_ascii("stl")
  parts: List<Part> = if is_stl {
    [stl.read_part(contents, stem)]
  } else {
    obj.read_parts(contents, stem)
  }

  for part in take parts {
    if @ids.has(part.name) { fail RepeatedName { name: part.name } }
    @ids[part.name] = u32(@parts.size)
    @parts.push(part)
  }
}

pub fn Machine.find(self, name: Str) -> PartId? { @ids.get(name) }

pub data NoMatch { pattern: Text }

spec fn is_matched(name: Str, patterns: [Text]) -> Bool {
  any text in patterns { Pattern.new(text).matches(name) }
}

// Leaves out each part whose name matches a pattern, unless it's the chosen one. Such a part only
// loses its mesh, and keeps its place in the list, since colors and hatching go by place.
pub fn Machine.leave_out(edit self, patterns: [Text], chosen: PartId) {
  claim @parts.size == (old @parts).size and identical(@ids, old @ids)
  claim fails == any text in patterns {
    every part in old @parts { not Pattern.new(text).matches(part.name) }
  }

  // The chosen part, and any that no pattern matches, stay just as they were.
  claim every id, part in old @parts {
    if id == chosen or not is_matched(part.name, patterns) { identical(@parts[id], part) }
  }

  claim if succeeds {
    every id, part in old @parts {
      if id != chosen and is_matched(part.name, patterns) { @parts[id].is_left_out() }
    }
  }

  for text in patterns {
    pattern = Pattern.new(text)
    if not @parts.any(part => pattern.matches(part.name)) { fail NoMatch { pattern: text } }
    for id, edit part in @parts {
      if id != chosen and pattern.matches(part.name) { part.mesh = Mesh.empty() }
    }
  }
}

const most_suggestions = 20

// Names to offer for one that wasn't found: those that contain it, or else any.
pub fn Machine.suggest(self, name: Str) -> Text {
  names = @ids.keys()
  similar = names.filter(other => other.lower_ascii().contains(name.lower_ascii()))
  offered = if similar.is_empty() { names } else { similar }
  rest = if offered.size > most_suggestions {
    " or {offered.size - most_suggestions} more"
  } else {
    ""
  }

  offered.first_items(most_suggestions).join(", ") + rest
}
