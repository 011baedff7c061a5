// The page's size and colors. The tree's own colors are frame.Paint.

pub const page_width = 1280
pub const page_height = 720
pub const margin = 40  // At the left, and at the right.
pub const inner_width = page_width - 2 * margin

pub const paper = "#fcfcfa"
pub const ink = "#16202e"
pub const faint_ink = "#566173"
pub const caption_ink = "#ffffff"
pub const button_fill = "#e9edf3"
pub const question_fill = "#ffe58a"
pub const answer_fill = "#c4f0d4"
pub const progress_fill = "#6ea3ff"
pub const countdown_fill = "#d97706"
