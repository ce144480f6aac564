// A button that removes its own row leaves the next row's button under the pointer, so such buttons
// ignore the second half of a double click.
pub fn is_first_click(event: PointerEvent) -> Bool { event.click_count <= 1 }
