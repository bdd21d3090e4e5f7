// The page's address, which holds a friend's link for just as long as the player is in that room.
// So a reload there opens it again, and pasting it from anywhere else is a change that's noticed.
import browser
import router
import ./game
import ./link
import ./puzzle { Puzzle }
import ./studio

pub var has_bad_link = false

var origin = window.origin

live code = if game.is_in(:friend) and game.friends is some(it) {
  link.code_for(it.draft)
} else {
  ""
}

// What the page itself last put after the #.
var written = ""

pub fn link_to(puzzle: Puzzle) -> Text { "{@origin}/#{link.code_for(puzzle.draft)}" }

pub fn dismiss() { @has_bad_link = false }

fn follow(fragment: Str) {
  // No link edits the draft or saves anything, and only a good one leads anywhere.
  claim never uses Storage.set
  claim never uses studio.make
  claim never uses studio.undo
  claim never uses studio.record
  claim never uses studio.chalk
  claim before game.visit_friend(puzzle) { puzzle.can_be_done() }

  opened = link.open(fragment)
  @has_bad_link = opened is none
  if opened is some(puzzle) { game.visit_friend(puzzle) } else { show_message() }
}

// This waits for the router to put the address back, since a scroll that's asked for sooner is
// lost.
action show_message() {
  restart if running

  _ = await Window.next_frame()
  Window.scroll_into_view("bad-link")
}

task follow_links {
  restart on router.fragment(), @code

  fragment = router.fragment()
  if fragment != @written and not fragment.is_empty() { follow(fragment) }

  @written = @code
  if fragment != @code {
    router.replace(if @code.is_empty() { "/" } else { "/#{@code}" })
  }
}
