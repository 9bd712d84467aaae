// An image's sections, and how they differ from the baseline's.
import ./renames { Renames }

pub type Digest = [u8; 32]

// One row of an image's section table.
pub data Section { name: Text, offset: Size, size: Size, digest: Digest }

pub data RepeatedName { name: Text }

// All that's compared of an image. It leaves out where the sections are, and how long the file is.
pub type Manifest { digests: Map<Text, Digest> }

pub spec fn has_distinct_names(sections: [Section]) -> Bool {
  sections.all_distinct(section => section.name)
}

// Whether it has each of the table's names with that row's digest, and no other name.
pub spec fn Manifest.describes(self, sections: [Section]) -> Bool {
  (every section in sections { @digests.get(section.name) == section.digest })
    and every name, _ in @digests {
      any section in sections { section.name == name }
    }
}

pub spec fn has_distinct_new_names(sections: [Section], renames: Renames) -> Bool {
  sections.all_distinct(section => renames.name_for(section.name))
}

// Whether it has each row's digest under that row's new name, and no other name.
pub spec fn Manifest.describes_renamed(self, sections: [Section], renames: Renames) -> Bool {
  (every section in sections {
    @digests.get(renames.name_for(section.name)) == section.digest
  })
    and every name, _ in @digests {
      any section in sections { renames.name_for(section.name) == name }
    }
}

pub fn Manifest.of(sections: [Section]) -> Manifest {
  claim succeeds == has_distinct_names(sections)
  claim if succeeds { result.describes(sections) }

  var digests = Map<Text, Digest>()
  for at, section in sections {
    invariant every name, _ in digests {
      any i in 0..at { sections[i].name == name }
    }

    if digests.has(section.name) { fail RepeatedName { name: section.name } }
    digests[section.name] = section.digest
  }

  Manifest { digests }
}

// Fails if two sections would then have the same name.
pub fn Manifest.renamed(take self, renames: Renames) -> Manifest {
  claim succeeds == every a, _ in old @digests {
    every b, _ in old @digests { a == b or renames.name_for(a) != renames.name_for(b) }
  }

  // No section's digest is lost or replaced, and none is made up.
  claim if succeeds {
    (every own_name, digest in old @digests {
      result.digests.get(renames.name_for(own_name)) == digest
    })
      and every name, _ in result.digests {
        any own_name, _ in old @digests { renames.name_for(own_name) == name }
      }
  }

  if renames.is_empty() { return self }

  var digests = Map<Text, Digest>()
  for own_name, digest in @digests {
    invariant every taken, _ in digests {
      any earlier, _ in @digests {
        not _rest.has(earlier) and renames.name_for(earlier) == taken
      }
    }

    invariant every a, _ in @digests {
      every b, _ in @digests {
        _rest.has(a) or _rest.has(b) or a == b or renames.name_for(a) != renames.name_for(b)
      }
    }

    invariant every earlier, kept in @digests {
      _rest.has(earlier) or digests.get(renames.name_for(earlier)) == kept
    }

    name = renames.name_for(own_name)
    if digests.has(name) { fail RepeatedName { name } }
    digests[name] = digest
  }

  Manifest { digests }
}

// Whether both have the same names, with the same digests.
pub spec fn Manifest.matches(self, other: Manifest) -> Bool {
  every name: Text { @digests.get(name) == other.digests.get(name) }
}

// Each list is sorted, so a report doesn't depend on the order of either table.
pub data Drift { added: List<Text> = [], removed: List<Text> = [], changed: List<Text> = [] }

pub fn Drift.is_empty(self) -> Bool {
  claim result == every name: Text {
    not (@added.has(name) or @removed.has(name) or @changed.has(name))
  }

  @added.is_empty() and @removed.is_empty() and @changed.is_empty()
}

// Whether the drift has the name under exactly one kind of change.
spec fn has_one_kind(drift: Drift, name: Text) -> Bool {
  Int(drift.added.has(name)) + Int(drift.removed.has(name)) + Int(drift.changed.has(name)) == 1
}

pub fn compare(baseline: Manifest, image: Manifest) -> Drift {
  claim every name: Text {
    result.added.has(name) == (image.digests.has(name) and not baseline.digests.has(name))
  }

  claim every name: Text {
    result.removed.has(name) == (baseline.digests.has(name) and not image.digests.has(name))
  }

  claim every name: Text {
    result.changed.has(name)
      == (baseline.digests.has(name)
        and image.digests.has(name)
        and baseline.digests.get(name) != image.digests.get(name))
  }

  // No difference goes unmentioned, none is mentioned twice, and there are no false alarms.
  claim every name: Text {
    has_one_kind(result, name) == (baseline.digests.get(name) != image.digests.get(name))
  }

  claim result.added.all_distinct(name => name)
  claim result.removed.all_distinct(name => name)
  claim result.changed.all_distinct(name => name)

  claim result.added.is_sorted() and result.removed.is_sorted() and result.changed.is_sorted()

  Drift {
    added: image.names_not_in(baseline),
    removed: baseline.names_not_in(image),
    changed: image.names_changed_from(baseline),
  }
}

// Counts the names that `compare` would list, without making the lists.
pub fn distance(baseline: Manifest, image: Manifest) -> Int {
  claim result >= 0 and (result == 0) == image.matches(baseline)
  spec drift = compare(baseline, image)
  claim result == drift.added.size + drift.removed.size + drift.changed.size

  added = image.digests.count((name, _) => not baseline.digests.has(name))
  removed = baseline.digests.count((name, _) => not image.digests.has(name))
  changed =
    image.digests.count((name, own) => baseline.digests.get(name) is some(digest) and digest != own)
  added + removed + changed
}

fn Manifest.names_not_in(self, other: Manifest) -> List<Text> {
  claim every name: Text {
    result.has(name) == (@digests.has(name) and not other.digests.has(name))
  }

  claim result.all_distinct(name => name) and result.is_sorted()
  claim result.size == @digests.count((name, _) => not other.digests.has(name))

  @digests.keys().filter(name => not other.digests.has(name)).sorted()
}

fn Manifest.names_changed_from(self, other: Manifest) -> List<Text> {
  claim every name: Text {
    result.has(name)
      == (@digests.has(name)
        and other.digests.has(name)
        and @digests.get(name) != other.digests.get(name))
  }

  claim result.all_distinct(name => name) and result.is_sorted()
  claim result.size
    == @digests.count((name, own) => other.digests.get(name) is some(digest) and digest != own)

  proof count_same(
    @digests.entry_list(),
    entry => other.digests.get(entry.key) is some(digest) and digest != entry.value,
    entry => other.digests.get(entry.key) is some(digest) and digest != @digests.get(entry.key),
  )

  @digests.keys()
    .filter(name => other.digests.get(name) is some(digest) and digest != @digests.get(name))
    .sorted()
}

spec fn is_within(these: [Section], those: [Section]) -> Bool {
  every this in these {
    any that in those { this.name == that.name and this.digest == that.digest }
  }
}

// Two tables with the same names and digests never drift, whatever their order and their offsets,
// and any other two do.
pub fn rearranging_is_not_drift(first: [Section], second: [Section]) -> Bool {
  claim succeeds == (has_distinct_names(first) and has_distinct_names(second))
  claim if succeeds {
    result == (is_within(first, second) and is_within(second, first))
  }

  compare(Manifest.of(first), Manifest.of(second)).is_empty()
}

spec fn is_within_renamed(these: [Section], those: [Section], renames: Renames) -> Bool {
  every this in these {
    any that in those {
      renames.name_for(this.name) == renames.name_for(that.name) and this.digest == that.digest
    }
  }
}

// Having a section's old name in place of its new one is never drift, and hides no other change.
pub fn renaming_is_not_drift(first: [Section], second: [Section], renames: Renames) -> Bool {
  claim succeeds
    == (has_distinct_new_names(first, renames) and has_distinct_new_names(second, renames))
  claim if succeeds {
    result
      == (is_within_renamed(first, second, renames) and is_within_renamed(second, first, renames))
  }

  baseline = Manifest.of(first).renamed(renames)
  prove baseline.describes_renamed(first, renames)
  image = Manifest.of(second).renamed(renames)
  prove image.describes_renamed(second, renames)
  prove image.matches(baseline)
    == (is_within_renamed(first, second, renames) and is_within_renamed(second, first, renames))
  compare(baseline, image).is_empty()
}
