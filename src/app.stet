// Where the librarian is in the program, and how they can move. It knows nothing about the screen.
import unicode
import extra/tui
import ./library { BookId, Library }
import ./suggestions { Suggestion }

// The list is what's being browsed, or what a search has found.
pub type Screen = list | book(BookId) | places(Places)

// The other shelves to check for a book.
pub data Places { book: BookId, suggestions: Frozen<List<Suggestion>>, selected: Size = 0 }

// The state is copied for each key, so its large fields are frozen.
pub type App {
  pub readonly library: Frozen<Library>,
  pub readonly longest_label: Size,
  pub readonly longest_shelf_name: Size,
  pub readonly screen: Screen = :list,
  pub readonly query: Text? = none,  // none while browsing
  pub readonly listed: Frozen<List<BookId>>,
  pub selected: Size = 0,  // an index in `listed`
  browsed: Size = 0,       // during a search, what `selected` was before it
}
  // Whatever keys were pressed, the list is the one for browsing, or for the search that's shown.
  claim if @query is some(query) {
    @listed[..] == @library.search(query)
  } else {
    @listed[..] == @library.standing()
  }

  // The shelves to check are those of the book that's open.
  claim if @screen is :places(places) {
    places.suggestions[..] == suggestions.for_book(@library, places.book)
  }

pub fn App.new(take library: Library) -> App {
  App {
    longest_label: library.books.map(book => unicode.display_width(book.call.label)).max() else 0,
    longest_shelf_name: library.shelves.all.map(shelf => tui.display_width(shelf.name)).max()
      else 0,
    listed: Frozen.of(library.standing()),
    library: Frozen.of(library),
  }
}

pub fn App.selected_book(self) -> BookId? { @listed.get(@selected) }

pub fn App.select_next_shelf(edit self) {
  here = @library.homes[@selected_book() else return]
  if @listed[@selected..].find_where(id => @library.homes[id] != here) is some(distance) {
    @selected += distance
  }
}

// Goes to the start of this shelf, or from there to the start of the one before.
pub fn App.select_previous_shelf(edit self) {
  if @selected == 0 { return }
  shelf = @library.homes[@listed[@selected - 1]]
  while @selected > 0 and @library.homes[@listed[@selected - 1]] == shelf { @selected -= 1 }
}

pub fn App.search(edit self, query: Str) {
  if @query is none { @browsed = @selected }
  @query = query
  @listed = Frozen.of(@library.search(query))
  @selected = 0
}

// Goes back to browsing, at the place where the selected book stands. If the search is blank or has
// found nothing, it goes to where browsing was.
fn App.end_search(edit self) {
  query = @query else return
  found = if unicode.trim(query).is_empty() { none } else { @selected_book() }
  @query = none
  @listed = Frozen.of(@library.standing())
  @selected = match found {
    some(book) => @listed.find_last_where(id => id <= book) else 0
    none => @browsed
  }
}

pub fn App.go_deeper(edit self) {
  match @screen {
    :list => if @selected_book() is some(id) { @screen = :book(id) }
    :book(book) => {
      @screen =
        :places(Places { book, suggestions: Frozen.of(suggestions.for_book(@library, book)) })
    }
    :places(_) => {}
  }
}

pub fn App.go_back(edit self) {
  match @screen {
    :list => @end_search()
    :book(_) => @screen = :list
    :places(places) => @screen = :book(places.book)
  }
}

pub fn App.select_place(edit self, row: Size) {
  if edit @screen is :places(places) { places.selected = row }
}
