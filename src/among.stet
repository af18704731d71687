// A term for claims: `has`, for an item that's the very same and not just equal.
pub spec fn is_among<T: Exact>(item: T, items: [T]) -> Bool {
  any each in items { identical(each, item) }
}
