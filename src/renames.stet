// The old names that sections are also known by, from --rename.

pub type Renames { new_names: Map<Text, Text> = Map() }
  // No new name is an old one too, so renaming a section once is enough.
  claim every _, new_name in @new_names { not @new_names.has(new_name) }

pub type BadRename =
  | no_equals_sign(value: Text)
  | bad_name(value: Text)
  | repeated(old_name: Text)
  | old_and_new(name: Text)

pub BadRename is Shown {
  fn text(self) -> Text {
    match self {
      :no_equals_sign(value) => "\"{value}\" isn't OLD=NEW"
      :bad_name(value) => "each side of \"{value}\" has to be 1 to 31 printable ASCII characters"
      :repeated(old_name) => "the old name \"{old_name}\" is given twice"
      :old_and_new(name) => "\"{name}\" is both an old name and a new one"
    }
  }
}

spec fn is_well_formed(value: Str) -> Bool {
  value.cut('=').1 is some(new_name)
    and is_section_name(value.cut('=').0)
    and is_section_name(new_name)
}

// Each value is OLD=NEW.
pub fn Renames.parse(values: [Text]) -> Renames {
  claim succeeds
    == ((every value in values { is_well_formed(value) })
      and values.all_distinct(value => value.cut('=').0)
      and every a in values {
        every b in values { b.cut('=').1 != a.cut('=').0 }
      })

  // Each OLD counts as its NEW, each NEW as itself, and no other name changes.
  claim if succeeds {
    every value in values {
      value.cut('=').1 is some(new_name)
        and result.name_for(value.cut('=').0) == new_name
        and result.name_for(new_name) == new_name
    }
  }

  claim if succeeds {
    every name: Text {
      result.name_for(name) == name or any value in values { value.cut('=').0 == name }
    }
  }

  var new_names = Map<Text, Text>()
  for done, value in values {
    invariant every i in 0..done {
      is_well_formed(values[i]) and new_names.get(values[i].cut('=').0) == values[i].cut('=').1
    }

    invariant every name, _ in new_names {
      any i in 0..done { values[i].cut('=').0 == name }
    }

    invariant values[..done].all_distinct(earlier => earlier.cut('=').0)

    (old_name, some(new_name)) = value.cut('=') else fail BadRename.no_equals_sign(value)
    if not (is_section_name(old_name) and is_section_name(new_name)) {
      fail BadRename.bad_name(value)
    }

    if new_names.has(old_name) { fail BadRename.repeated(old_name) }
    new_names[old_name] = new_name
  }

  for _, new_name in new_names {
    if new_names.has(new_name) { fail BadRename.old_and_new(new_name) }
  }

  Renames { new_names }
}

fn is_section_name(name: Str) -> Bool {
  claim result == (1 <= name.size <= 31 and every byte in name.bytes { 0x20 <= byte <= 0x7e })

  1 <= name.size <= 31 and name.bytes.all(byte => byte is ' '..='~')
}

pub fn Renames.is_empty(self) -> Bool { @new_names.is_empty() }

// Returns the name that a section counts as having.
pub fn Renames.name_for(self, name: Str) -> Text { @new_names.get(name) else name }
