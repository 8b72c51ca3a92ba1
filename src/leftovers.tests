// The files that an earlier run has left in a folder, for other tests.
import ./packet

pub const old_captions: Str = "An Afternoon in Nine Stripes, seed 1958\n\nOld, and longer.\n"

pub fn old_picture() -> Text { packet.document("old") }
