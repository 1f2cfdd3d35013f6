// For going through a list when an item's neighbors matter, or its position is the answer.
pub fn positions_in<T: Any>(items: [T]) -> List<Int> { List.filled_by(items.size, at => at) }
