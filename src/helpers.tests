// For taking apart what a test has read. Each panics if that isn't what was expected.

pub fn only<T: Copy>(items: [T]) -> T {
  [item] = items else panic("expected one, but found {items.size}")
  item
}

pub fn number(text: Str) -> Int { text.to_int() else panic("not a number") }
