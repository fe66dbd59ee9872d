// Where the librarian is in the program, and how they can move. It knows nothing about the screen.
import ./library { BookId, Library }

// The state is copied for each key, so its large parts are frozen.
pub type App {
  pub readonly library: Frozen<Library>,
  pub readonly query: Text? = none,  // none while browsing
  pub readonly listed: Frozen<List<BookId>>,
  pub selected: Size = 0,  // a position in `listed`
}

pub fn App.new(take library: Library) -> App {
  App { listed: Frozen.of(library.standing()), library: Frozen.of(library) }
}

pub fn App.selected_book(self) -> BookId? { @listed.get(@selected) }

pub fn App.select_next_shelf(edit self) {
  here = @library.homes[@selected_book() else return]
  if @listed[@selected..].find_where(id => @library.homes[id] != here) is some(distance) {
    @selected += distance
  }
}

// Goes to the start of this shelf, or from there to the start of the one before.
pub fn App.select_previous_shelf(edit self) {
  if @selected == 0 { return }
  shelf = @library.homes[@listed[@selected - 1]]
  while @selected > 0 and @library.homes[@listed[@selected - 1]] == shelf { @selected -= 1 }
}

pub fn App.search(edit self, query: Str) {
  @query = query
  @listed = Frozen.of(@library.search(query))
  @selected = 0
}

// Goes back to browsing, at the place where the selected book stands.
pub fn App.end_search(edit self) {
  found = @selected_book() else 0
  @query = none
  @listed = Frozen.of(@library.standing())
  @selected = @listed.find_last_where(id => id <= found) else 0
}
