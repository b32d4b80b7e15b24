// Show her bones. It's only a way of looking at her, so it isn't saved, or a step to undo.
pub var are_shown = false

pub fn show(is_on: Bool) { @are_shown = is_on }
