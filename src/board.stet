// A board: its timing, and its pages of groups and buttons.
import ./scanning { Timing }
import ./words { Change }

// Positions in a board's lists of pages and groups.
pub type PageId = distinct Int
pub type GroupId = distinct Int

// How many buttons come before one in the board's text. Pages and groups are listed in other
// orders.
pub type ButtonId = distinct Int

// Which page shows after a button.
pub type Move =
  | close  // A temporary page closes, and any other stays.
  | stay   // Even a temporary page stays.
  | go(PageId)
  | open(PageId)  // This page shows as a temporary one, in place of any other temporary page.

pub type Action = act(Change, Move) | undo
pub data Button { id: ButtonId, label: Text, action: Action }

pub type Choice = group(GroupId) | button(Button)
pub type Choices = List<Choice> where it.size > 0
pub data Group { label: Text, choices: Choices }
pub data Page { name: Text, choices: Choices }

// The groups of all the pages are in one list, so nothing recurses however deeply they nest.
pub data Board { timing: Timing, start: PageId, pages: List<Page>, groups: List<Group> }

pub fn Board.page(self, id: PageId) -> read Page { @pages[Int(id)] }
pub fn Board.group(self, id: GroupId) -> read Group { @groups[Int(id)] }

// The page that the person is on, and the temporary page that covers it, if any.
pub data View { page: PageId, temporary: PageId? = none }

pub fn View.showing(self) -> PageId { @temporary else @page }

pub fn View.after(self, move: Move) -> View {
  // Only `go` changes the page that a temporary page returns to, and it always does.
  claim result.page == if move is :go(page) { page } else { @page }
  claim result.temporary == match move {
    :close | :go(_) => none
    :stay => @temporary
    :open(page) => page
  }

  claim result.showing() == match move {
    :close => @page
    :stay => @showing()
    :go(page) | :open(page) => page
  }

  match move {
    :close => View { page: @page }
    :stay => self
    :go(page) => View { page }
    :open(temporary) => View { page: @page, temporary }
  }
}

// A temporary page never loses the person's place. They go to a page, and then open, keep and close
// any number of temporary pages. When the last one closes, they see the page that they went to.
pub fn keeps_the_place(before: View, place: PageId, moves: [Move]) -> Bool {
  require moves.all(move => move is not :go(_))

  claim result

  var view = before.after(:go(place))
  for move in moves { view = view.after(move) }

  view.after(:close).showing() == place
}
