// A range can only be looped over, so this gives one as a list, which can be searched and filtered.
pub fn positions_in<T>(items: [T]) -> List<Size> { List.filled_by(items.size, at => Size(at)) }

expect positions_in(['a', 'b', 'c']) == [0, 1, 2]
