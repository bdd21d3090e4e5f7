// A made room, as the text that follows the # in its link.
import bytes
import codec
import ./puzzle { Draft, Puzzle }

pub fn code_for(draft: Draft) -> Text { codec.base64_url(bytes.encode(draft)) }

pub fn open(code: Str) -> Puzzle? { Puzzle.of(try read(code)) }

fn read(code: Str) -> Draft? {
  bytes.try_decode<Draft>(try codec.from_base64_exact(code, codec.base64_url_safe))
}
