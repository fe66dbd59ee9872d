import ./helpers { library_in, sample_library }
import ./screens { rows_after }

fn titles_found(query: Str) -> List<Text> {
  library = sample_library()
  library.search(query).map(id => library.books[id].title)
}

test "every word has to be in the title or the author, in any order" {
  expect titles_found("bryson") == ["The Mother Tongue", "The Body"]
  expect titles_found(each("body bryson", " Bryson, Bill: bod ")) == ["The Body"]
  expect titles_found("body tongue").is_empty()
}

test "a search ignores case, accents, apostrophes and the spacing of initials" {
  expect titles_found(each("BRONTE", "brontë")) == ["Jane Eyre"]
  expect titles_found(each("otoole", "O’Toole")) == ["We Don't Know Ourselves"]
  expect titles_found("J.R.R. Tolkien") == ["The Hobbit"]
}

test "a quote or a slash in a search has to be in the title or the author, but a dash needn't" {
  expect titles_found(each(`"Matilda"`, "Matilda / Roald Dahl")).is_empty()
  expect titles_found("Matilda - Roald Dahl") == ["Matilda"]
}

test "an empty search finds every book" {
  expect titles_found("").size == sample_library().books.size
}

test "copies whose authors and titles file alike keep their order" {
  holdings = """
    call number,title,author,status
    FIC PAT,Zoo,James Patterson,in
    FIC PAT,The Cross,James Patterson,in
    fic pat,cross,"Patterson, James",in
    FIC PAT,A Cross,JAMES PATTERSON,in
    """
  expect library_in(holdings, "shelf,first,last").books.map(book => book.title)
    == ["The Cross", "cross", "A Cross", "Zoo"]
}

test "books with one call number are listed by author, and then by title" {
  holdings = """
    call number,title,author,status
    FIC LEE,Theft,Ann Lee,in
    FIC LEE,Newark,Ann Lee,in
    FIC LEE,The,Ann Lee,in
    FIC LEE,Émile,Ann Lee,in
    FIC LEE,New York,Ann Lee,in
    FIC LEE,An Ember,Ann Lee,in
    FIC LEE,Zebra,,in
    """
  rows = rows_after(library_in(holdings, "shelf,first,last\nF,FIC A,FIC Z"), each("", "/"))
  expect rows[4..11].map(
    row => row.trim_prefix("F FIC LEE ").trim_suffix(" in").trim_suffix(" Ann Lee")
  ) == ["Zebra", "An Ember", "Émile", "New York", "Newark", "The", "Theft"]
}

test "a co-author or dates move a book, whatever the order in the file" {
  authors: List<Str> = [
    "James Patterson and Maxine Paetro",
    "Ann Patchett",
    "James Patterson",
    "Patterson, James, 1947-",
  ]
  var holdings = "call number,title,author,status\n", unwritten = copy authors
  while not unwritten.is_empty() {
    author = unwritten.remove(each(0..unwritten.size))
    holdings += "FIC PAT,Novel,\"{author}\",in\n"
  }

  library = library_in(holdings, "shelf,first,last")
  expect library.standing().map(id => library.books[id].author[..]) == authors
}
