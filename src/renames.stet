// The old names that sections are also known by, from --rename.

pub type Renames { new_names: Map<Text, Text> = Map() }
  // No new name is an old one too, so renaming a section once is enough.
  claim every _, new_name in @new_names { not @new_names.has(new_name) }

pub type BadRename =
  | no_equals_sign(value: Text)
  | bad_name(value: Text)
  | repeated(old_name: Text)
  | old_and_new(name: Text)

pub BadRename is Shown {
  fn text(self) -> Text {
    match self {
      :no_equals_sign(value) => "\"{value}\" isn't OLD=NEW"
      :bad_name(value) => "each side of \"{value}\" has to be 1 to 31 printable ASCII characters"
      :repeated(old_name) => "the old name \"{old_name}\" is given twice"
      :old_and_new(name) => "\"{name}\" is both an old name and a new one"
    }
  }
}

// Each value is OLD=NEW.
pub fn Renames.parse(values: [Text]) -> Renames {
  var new_names = Map<Text, Text>()
  for value in values {
    (old_name, some(new_name)) = value.cut('=') else fail BadRename.no_equals_sign(value)
    if not (is_section_name(old_name) and is_section_name(new_name)) {
      fail BadRename.bad_name(value)
    }

    if new_names.has(old_name) { fail BadRename.repeated(old_name) }
    new_names[old_name] = new_name
  }

  for _, new_name in new_names {
    if new_names.has(new_name) { fail BadRename.old_and_new(new_name) }
  }

  Renames { new_names }
}

fn is_section_name(name: Str) -> Bool {
  1 <= name.size <= 31 and name.bytes.all(byte => byte is ' '..='~')
}

pub fn Renames.is_empty(self) -> Bool { @new_names.is_empty() }

// Returns the name that a section counts as having.
pub fn Renames.name_for(self, name: Str) -> Text { @new_names.get(name) else name }
