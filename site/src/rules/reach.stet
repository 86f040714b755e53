// Whether a ball could get from the tee to the cup, in any number of strokes.
import ./layout { Layout }

// So far, the page takes it that one always could.
pub fn is_shut_off(_layout: Layout) -> Bool { false }
