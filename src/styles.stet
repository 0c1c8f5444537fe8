// Styles of text that several parts of the screen share.
import extra/tui { Style }

// For hints and headings that shouldn't draw the eye.
pub const quiet = Style { dim: true }
