fn names(book: Logbook) -> List<Text> { book.people.map(person => person.name) }

fn three() -> Logbook {
  var book = Logbook(1)
  book.join("Éva", 2)
  book.join("Bo", 3)
  book
}

test "joining under a name that's here already takes that person's turn" {
  var book = three()
  book.join("éva", 4)
  expect names(book) == ["You", "Éva", "Bo"] and book.player().seed == 2
}

test "nobody can take another's name, but they can respell their own" {
  var book = three()
  book.rename("YOU")
  expect book.player().name == "Bo"
  book.rename("BO")
  expect names(book) == ["You", "Éva", "BO"]
}

test "removing someone else doesn't change whose turn it is" {
  var book = three()
  book.choose("Éva")
  book.remove(each("You", "Bo"), 9)
  expect book.player().name == "Éva" and book.people.size == 2
}

test "there's always someone to play" {
  var book = three()
  for name in ["Bo", "You", "Éva", "Éva"] { book.remove(name, 9) }
  expect book == Logbook(9)
}
