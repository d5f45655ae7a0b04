// When two names are the same, and where a name is in a list.
import unicode
import ./mistake { Mistake }

pub type Name = Text where not key_of(it).is_empty(), "can't be blank"

// Names match if they have the same key. The invisible characters go first, since they could hide
// an outer space, or part a letter from its accent.
fn key_of(name: Str) -> Text {
  visible = name.char_list().filter(c => not unicode.is_default_ignorable(c))
  unicode.name_key(Text.from_chars(visible).replace("\u{a0}", " "))
}

pub spec fn is_same_name(a: Text, b: Text) -> Bool { key_of(a) == key_of(b) }

// Adding an invisible character anywhere in a name never changes what it matches.
pub proof fn invisible_characters_are_ignored(
  name: Text,
  pasted: Text,
  at: Int,
  added: Char,
  other: Text,
) {
  require unicode.is_default_ignorable(added), 0 <= at <= name.char_list().size
  require pasted.char_list() == name.char_list()[..at] + [added] + name.char_list()[at..]
  claim is_same_name(pasted, other) == is_same_name(name, other)
}

// A list of names, of which no two match.
pub type Index { pub readonly names: List<Name>, positions: Map<Text, Int> }
  claim every position, name in @names { @positions.get(key_of(name)) == position }
  claim every key, position in @positions {
    0 <= position < @names.size and key_of(@names[position]) == key
  }

// Fails at the first name that matches an earlier one.
pub fn Index.new(names: [Name]) -> Index {
  claim if succeeds { result.names == names }

  var positions = Map<Text, Int>()
  for position, name in names {
    key = key_of(name)
    if positions.has(key) { fail Mistake.listed_twice(name) }
    positions[key] = position
  }

  Index { names, positions }
}

pub fn Index.find(self, name: Text) -> Int? {
  claim if result is some(position) { 0 <= position < @names.size }
  claim every position, listed in @names { is_same_name(name, listed) == (result == position) }

  @positions.get(key_of(name))
}
