import ./helpers { inserted }

test "a name is taken whichever ignorable character is put in it, and wherever" {
  name = each("Amal K", "أمل")
  work = Exercise { students: [Student { name }] }
  ranges = unicode.property_ranges("Default_Ignorable_Code_Point") else panic("it's in Unicode")
  for range in ranges.chunks(2) {
    for number in range[0]..=range[1] {
      mark = Char.of(u32(number)) else panic("it's a character")
      for at in 0..=name.char_count() + 2 {
        expect work.is_taken(inserted(" {name} ", at, mark), none)
      }
    }
  }

  expect not work.is_taken(each("AmalK", "Amál K", "امل"), none)
}
