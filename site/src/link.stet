// A made room, as the text that follows the # in its link.
import bytes
import codec
import ./puzzle { Draft, Puzzle }

pub fn code_for(draft: Draft) -> Text { codec.base64_url(bytes.encode(draft)) }

pub fn open(code: Str) -> Puzzle? {
  claim if read(code) is some(draft) { identical(result, Puzzle.of(draft)) } else { result is none }
  claim if result is some(puzzle) { puzzle.can_be_done() and puzzle.draft.broken_limit() is none }

  Puzzle.of(try read(code))
}

fn read(code: Str) -> Draft? {
  bytes.try_decode<Draft>(try codec.from_base64_exact(code, codec.base64_url_safe))
}

// The friend gets the very title, layout and finish that were sent, and so the same hint.
pub proof fn opens_as_it_was_sent(draft: Draft) {
  claim identical(read(code_for(draft)), some(draft))
  claim if open(code_for(draft)) is some(opened) { identical(opened.draft, draft) }
  claim if Puzzle.of(draft) returns mine {
    if code_for(draft) returns code {
      if open(code) returns theirs { identical(theirs, mine) }
    }
  }
}
