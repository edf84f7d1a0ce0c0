fn count_after_new_spell(count: SpellCount) -> SpellCount? {
  var wire: Spells? = Spells { count, worst: :loose, is_ongoing: false }
  note_grade(edit wire, :broken)
  expect wire is some(Spells { worst: :broken, is_ongoing: true, .. })
  wire?.count
}

test count_after_new_spell {
  1      => 2
  65_534 => 65_535
  65_535 => 65_535
}
